Cá kho tộ

Ướp cá với nước mắm, đường, tiêu và hành tím nửa tiếng.
Thắng nước màu, cho cá vào, thêm nước dừa rồi để lửa nhỏ.
Cá kho càng lâu càng ngon.
