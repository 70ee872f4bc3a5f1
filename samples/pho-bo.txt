Phở bò

- 2kg xương bò, 500g thịt bò
- Gừng, hành tím, hoa hồi, quế
- Nước mắm, đường phèn, bánh phở

Nướng gừng và hành tím cho thơm. Hầm xương sáu tiếng, nhớ hớt bọt.
Nêm nước mắm sau cùng để nước dùng không bị chua.
