Ðường PHỞ

Hoà 2muỗng nước
mắm	❤️ crème 𡨸
