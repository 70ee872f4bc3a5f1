con oi ca kho thi cho it nuoc mam thoi