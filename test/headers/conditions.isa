add 0001 rd:4 rs:4 rt:4
move 0001 rd:4 rs:4 0000 if rd != 0
discard 0001 0000 rs:4 rt:4
far 1 to[31:17] signed to return to-1 if to != -0x1
