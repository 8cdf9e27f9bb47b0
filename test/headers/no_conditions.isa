add 0001 rd:4 rs:4 rt:4
move 0001 rd:4 rs:4 0000
beqz 1000 offset[8:5] rs:4 offset[4:1] signed offset
