Cá kho tộ

Ướp cá với nước mắm, đường, tiêu.
Kho xong, nướng cá khô rồi xé nhỏ.
