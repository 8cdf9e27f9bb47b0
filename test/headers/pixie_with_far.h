/* Generated by decodegen. To change it, edit the patterns and generate it again. */
#ifndef ISA_DECODER_H
#define ISA_DECODER_H 0x0552C1CB04C67938

#include <stdint.h>

enum isa_op {
  ISA_ILLEGAL,
  ISA_OP_ADD,   /* 0001 ---- ---- ---- */
  ISA_OP_MOVE,  /* 0001 ---- ---- 0000 */
  ISA_OP_CLEAR, /* 0001 ---- 0000 0000 */
  ISA_OP_NOP,   /* 0001 0000 0000 0000 */
  ISA_OP_SUB,   /* 0010 ---- ---- ---- */
  ISA_OP_ADDI,  /* 0011 ---- ---- ---- */
  ISA_OP_LUI,   /* 0100 ---- ---- ---- */
  ISA_OP_AND,   /* 0101 ---- ---- 0000 */
  ISA_OP_OR,    /* 0101 ---- ---- 0001 */
  ISA_OP_XOR,   /* 0101 ---- ---- 0010 */
  ISA_OP_NOT,   /* 0101 ---- ---- 0011 */
  ISA_OP_LD_W,  /* 0110 ---- ---- ---- */
  ISA_OP_ST_W,  /* 0111 ---- ---- ---- */
  ISA_OP_BEQZ,  /* 1000 ---- ---- ---- */
  ISA_OP_JUMP,  /* 101- ---- ---- ---- */
  ISA_OP_HALT,  /* 1010 0000 0000 0000 */
  ISA_OP_DRAW,  /* 1100 ---- ---- ---- */
  ISA_OP_FAR,   /* 1101 ---- ---- ---- if x > y */
};

/* A field that the instruction doesn't have is 0. */
struct isa_instruction {
  enum isa_op op;
  int32_t rd;
  int32_t rs;
  int32_t rt;
  int32_t imm;
  int32_t offset;
  int32_t sprite;
  int32_t flip;
  int64_t x;
  int32_t y;
};

static inline const char *isa_name(enum isa_op op) {
  static const char *const names[] = {
    "(illegal)",
    "add",
    "move",
    "clear",
    "nop",
    "sub",
    "addi",
    "lui",
    "and",
    "or",
    "xor",
    "not",
    "ld.w",
    "st.w",
    "beqz",
    "jump",
    "halt",
    "draw",
    "far",
  };
  return names[op];
}

static inline int32_t isa_sign_extend(uint32_t bits, int sign_bit) {
  uint32_t sign = (uint32_t)1 << sign_bit;
  return (int32_t)((int64_t)(bits ^ sign) - (int64_t)sign);
}

/* Returns the most specific instruction that matches the word. */
static inline enum isa_op isa_identify(uint16_t word) {
  switch ((word >> 12) & 0xF) {
  case 0x1:
    switch (word & 0xF) {
    case 0x0:
      switch ((word >> 4) & 0xF) {
      case 0x0:
        switch ((word >> 8) & 0xF) {
        case 0x0: return ISA_OP_NOP;
        default: return ISA_OP_CLEAR;
        }
      default: return ISA_OP_MOVE;
      }
    default: return ISA_OP_ADD;
    }
  case 0x2: return ISA_OP_SUB;
  case 0x3: return ISA_OP_ADDI;
  case 0x4: return ISA_OP_LUI;
  case 0x5:
    switch (word & 0xF) {
    case 0x0: return ISA_OP_AND;
    case 0x1: return ISA_OP_OR;
    case 0x2: return ISA_OP_XOR;
    case 0x3: return ISA_OP_NOT;
    default: return ISA_ILLEGAL;
    }
  case 0x6: return ISA_OP_LD_W;
  case 0x7: return ISA_OP_ST_W;
  case 0x8: return ISA_OP_BEQZ;
  case 0xA:
    switch (word & 0xFFF) {
    case 0x0: return ISA_OP_HALT;
    default: return ISA_OP_JUMP;
    }
  case 0xB: return ISA_OP_JUMP;
  case 0xC: return ISA_OP_DRAW;
  case 0xD:
    if (((int64_t)(((uint32_t)word << 20) & 0xFC000000)) > isa_sign_extend(((uint32_t)word << 26) & 0xFC000000, 31)) return ISA_OP_FAR;
    return ISA_ILLEGAL;
  default: return ISA_ILLEGAL;
  }
}

/* Identifies the word, and extracts its fields. */
static inline struct isa_instruction isa_decode(uint16_t word) {
  struct isa_instruction out = {isa_identify(word), 0, 0, 0, 0, 0, 0, 0, 0, 0};
  switch (out.op) {
  case ISA_OP_ADD:
    out.rd = (word >> 8) & 0xF;
    out.rs = (word >> 4) & 0xF;
    out.rt = word & 0xF;
    break;
  case ISA_OP_MOVE:
    out.rd = (word >> 8) & 0xF;
    out.rs = (word >> 4) & 0xF;
    break;
  case ISA_OP_CLEAR:
    out.rd = (word >> 8) & 0xF;
    break;
  case ISA_OP_SUB:
    out.rd = (word >> 8) & 0xF;
    out.rs = (word >> 4) & 0xF;
    out.rt = word & 0xF;
    break;
  case ISA_OP_ADDI:
    out.rd = (word >> 8) & 0xF;
    out.imm = isa_sign_extend(word & 0xFF, 7);
    break;
  case ISA_OP_LUI:
    out.rd = (word >> 8) & 0xF;
    out.imm = (int32_t)(((uint32_t)word << 8) & 0xFF00);
    break;
  case ISA_OP_AND:
    out.rd = (word >> 8) & 0xF;
    out.rs = (word >> 4) & 0xF;
    break;
  case ISA_OP_OR:
    out.rd = (word >> 8) & 0xF;
    out.rs = (word >> 4) & 0xF;
    break;
  case ISA_OP_XOR:
    out.rd = (word >> 8) & 0xF;
    out.rs = (word >> 4) & 0xF;
    break;
  case ISA_OP_NOT:
    out.rd = (word >> 8) & 0xF;
    break;
  case ISA_OP_LD_W:
    out.rd = (word >> 8) & 0xF;
    out.rs = (word >> 4) & 0xF;
    out.offset = (int32_t)(((uint32_t)word << 1) & 0x1E);
    break;
  case ISA_OP_ST_W:
    out.offset = (word >> 7) & 0x1E;
    out.rs = (word >> 4) & 0xF;
    out.rt = word & 0xF;
    break;
  case ISA_OP_BEQZ:
    out.offset = isa_sign_extend(((word >> 3) & 0x1E0) | (((uint32_t)word << 1) & 0x1E), 8);
    out.rs = (word >> 4) & 0xF;
    break;
  case ISA_OP_JUMP:
    out.offset = isa_sign_extend((((uint32_t)word << 1) & 0x2000) | ((word >> 7) & 0x1E) | (((uint32_t)word << 5) & 0x1FE0), 13);
    break;
  case ISA_OP_DRAW:
    out.sprite = (word >> 6) & 0x3F;
    out.flip = (word >> 4) & 0x3;
    out.rs = word & 0xF;
    break;
  case ISA_OP_FAR:
    out.x = (int64_t)(((uint32_t)word << 20) & 0xFC000000);
    out.y = isa_sign_extend(((uint32_t)word << 26) & 0xFC000000, 31);
    break;
  default:
    break;
  }
  return out;
}

#elif ISA_DECODER_H + 0 != 0x0552C1CB04C67938
#error "A different decoder already uses the prefix isa, ignoring case. Give each its own --prefix."
#endif
