/* Generated by decodegen. To change it, edit the patterns and generate it again. */
#ifndef ISA_DECODER_H
#define ISA_DECODER_H 0x75A3598C24D960DC

#include <stdint.h>

enum isa_op {
  ISA_ILLEGAL,
  ISA_OP_ADD,     /* 0001 ---- ---- ---- */
  ISA_OP_MOVE,    /* 0001 ---- ---- 0000 if rd != 0 */
  ISA_OP_DISCARD, /* 0001 0000 ---- ---- */
  ISA_OP_FAR,     /* 1--- ---- ---- ---- if to != -0x1 */
};

/* A field that the instruction doesn't have is 0. */
struct isa_instruction {
  enum isa_op op;
  int32_t rd;
  int32_t rs;
  int32_t rt;
  int64_t to;
};

static inline const char *isa_name(enum isa_op op) {
  static const char *const names[] = {
    "(illegal)",
    "add",
    "move",
    "discard",
    "far",
  };
  return names[op];
}

static inline int32_t isa_sign_extend(uint32_t bits, int sign_bit) {
  uint32_t sign = (uint32_t)1 << sign_bit;
  return (int32_t)((int64_t)(bits ^ sign) - (int64_t)sign);
}

/* Returns the most specific instruction that matches the word. */
static inline enum isa_op isa_identify(uint16_t word) {
  switch ((word >> 15) & 0x1) {
  case 0x0:
    switch ((word >> 12) & 0x7) {
    case 0x1:
      switch ((word >> 8) & 0xF) {
      case 0x0: return ISA_OP_DISCARD;
      default: break;
      }
      switch (word & 0xF) {
      case 0x0:
        if (((word >> 8) & 0xF) != 0) return ISA_OP_MOVE;
        break;
      default: break;
      }
      return ISA_OP_ADD;
    default: return ISA_ILLEGAL;
    }
  default:
    if ((int64_t)isa_sign_extend(((uint32_t)word << 17) & 0xFFFE0000, 31) - 1 != -1) return ISA_OP_FAR;
    return ISA_ILLEGAL;
  }
}

/* Identifies the word, and extracts its fields. */
static inline struct isa_instruction isa_decode(uint16_t word) {
  struct isa_instruction out = {isa_identify(word), 0, 0, 0, 0};
  switch (out.op) {
  case ISA_OP_ADD:
    out.rd = (word >> 8) & 0xF;
    out.rs = (word >> 4) & 0xF;
    out.rt = word & 0xF;
    break;
  case ISA_OP_MOVE:
    out.rd = (word >> 8) & 0xF;
    out.rs = (word >> 4) & 0xF;
    break;
  case ISA_OP_DISCARD:
    out.rs = (word >> 4) & 0xF;
    out.rt = word & 0xF;
    break;
  case ISA_OP_FAR:
    out.to = (int64_t)isa_sign_extend(((uint32_t)word << 17) & 0xFFFE0000, 31) - 1;
    break;
  default:
    break;
  }
  return out;
}

#elif ISA_DECODER_H + 0 != 0x75A3598C24D960DC
#error "A different decoder already uses the prefix isa, ignoring case. Give each its own --prefix."
#endif
