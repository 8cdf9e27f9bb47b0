# The Pixie, an imaginary console with sixteen registers.

# Arithmetic. Register 0 is always zero, so some sums have better names.
add    0001 rd:4 rs:4 rt:4
move   0001 rd:4 rs:4 0000
clear  0001 rd:4 0000 0000
nop    0001 0000 0000 0000
sub    0010 rd:4 rs:4 rt:4
addi   0011 rd:4 imm:8                      signed imm
lui    0100 rd:4 imm[15:8]

# Logic
and    0101 rd:4 rs:4 0000
or     0101 rd:4 rs:4 0001
xor    0101 rd:4 rs:4 0010
not    0101 rd:4 ---- 0011

# Memory
ld.w   0110 rd:4 rs:4 offset[4:1]
st.w   0111 offset[4:1] rs:4 rt:4

# Jumps go to even addresses, so bit 0 of an offset isn't stored.
beqz   1000 offset[8:5] rs:4 offset[4:1]    signed offset
jump   101 offset[13|4:1|12:5]              signed offset
halt   101 0 0000 0000 0000                 # a jump to itself

draw   1100 sprite:6 flip:2 rs:4
