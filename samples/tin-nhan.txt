con oi ca kho thi nho de lua nho, dung cho nhieu nuoc mam
canh chua thi dam me voi nuoc soi truoc nhe
