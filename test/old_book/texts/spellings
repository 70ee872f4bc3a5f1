ma ma ma ma ma ma ma ma ma ma ma ma ma ma ma ma ma ma ma ma ma ma ma ma ma ma ma ma ma ma ma ma ma ma ma ma ma ma ma ma ma ma ma ma ma ma ma ma ma ma ma ma ma ma ma ma ma ma ma ma ma ma ma ma
mà mà mà mà mà mà mà mà mà mà mà mà mà mà mà mà mà mà mà mà mà mà mà mà mà mà mà mà mà mà mà mà
má má má má má má má má má má má má má má má má
mã mã mã mã mã mã mã mã
mả mả mả mả
mạ mạ
mă
mằ
mắ
mẵ
mẳ
mặ
mâ
mầ
mấ
mẫ
mẩ
mậ
