Gỏi xoài

Nướng cá khô rồi xé nhỏ. Bào xoài xanh thành sợi.
Hoà đường với nước mắm, trộn đều, rắc mè rang lên trên.
