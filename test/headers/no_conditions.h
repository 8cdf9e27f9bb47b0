/* Generated by decodegen. To change it, edit the patterns and generate it again. */
#ifndef CPU_DECODER_H
#define CPU_DECODER_H 0x2F407F70B9B3E70E

#include <stdint.h>

enum Cpu_op {
  CPU_ILLEGAL,
  CPU_OP_ADD,  /* 0001 ---- ---- ---- */
  CPU_OP_MOVE, /* 0001 ---- ---- 0000 */
  CPU_OP_BEQZ, /* 1000 ---- ---- ---- */
};

/* A field that the instruction doesn't have is 0. */
struct Cpu_instruction {
  enum Cpu_op op;
  int32_t rd;
  int32_t rs;
  int32_t rt;
  int32_t offset;
};

static inline const char *Cpu_name(enum Cpu_op op) {
  static const char *const names[] = {
    "(illegal)",
    "add",
    "move",
    "beqz",
  };
  return names[op];
}

/* Returns the most specific instruction that matches the word. */
static inline enum Cpu_op Cpu_identify(uint16_t word) {
  switch ((word >> 12) & 0xF) {
  case 0x1:
    switch (word & 0xF) {
    case 0x0: return CPU_OP_MOVE;
    default: return CPU_OP_ADD;
    }
  case 0x8: return CPU_OP_BEQZ;
  default: return CPU_ILLEGAL;
  }
}

static inline int32_t Cpu_sign_extend(uint32_t bits, int sign_bit) {
  uint32_t sign = (uint32_t)1 << sign_bit;
  return (int32_t)((int64_t)(bits ^ sign) - (int64_t)sign);
}

/* Identifies the word, and extracts its fields. */
static inline struct Cpu_instruction Cpu_decode(uint16_t word) {
  struct Cpu_instruction out = {Cpu_identify(word), 0, 0, 0, 0};
  switch (out.op) {
  case CPU_OP_ADD:
    out.rd = (word >> 8) & 0xF;
    out.rs = (word >> 4) & 0xF;
    out.rt = word & 0xF;
    break;
  case CPU_OP_MOVE:
    out.rd = (word >> 8) & 0xF;
    out.rs = (word >> 4) & 0xF;
    break;
  case CPU_OP_BEQZ:
    out.offset = Cpu_sign_extend(((word >> 3) & 0x1E0) | (((uint32_t)word << 1) & 0x1E), 8);
    out.rs = (word >> 4) & 0xF;
    break;
  default:
    break;
  }
  return out;
}

#elif CPU_DECODER_H + 0 != 0x2F407F70B9B3E70E
#error "A different decoder already uses the prefix Cpu, ignoring case. Give each its own --prefix."
#endif
