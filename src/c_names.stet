// A field becomes a member of a struct under its own name, so some names would break the header.

const keywords = """
  alignas alignof and and_eq asm auto bitand bitor bool break case catch char char8_t char16_t
  char32_t class co_await co_return co_yield compl concept const const_cast consteval constexpr
  constinit continue decltype default delete do double dynamic_cast else enum explicit export extern
  false float for friend goto if inline int long mutable namespace new noexcept not not_eq nullptr
  operator or or_eq private protected public register reinterpret_cast requires restrict return
  short signed sizeof static static_assert static_cast struct switch template this thread_local
  throw true try typedef typeid typename typeof typeof_unqual union unsigned using virtual void
  volatile wchar_t while xor xor_eq
  """

const common_macros = "EOF NULL errno i386 linux unix"
const limit_prefixes = "INT UINT PTRDIFF_ SIG_ATOMIC_ SIZE_ WCHAR_ WINT_"

// Returns what the name already means in the generated header, if anything.
pub fn existing_meaning(name: Str) -> Str? {
  claim never panics
  claim terminates

  if name == "op" { return "the member that holds the instruction" }
  if keywords.words().has(name) { return "a keyword in C or C++" }
  if common_macros.words().has(name) or name.ends_with("_DECODER_H") { return "a macro in C" }
  if is_stdint_type(name) or is_stdint_limit(name) { return "reserved by stdint.h" }
  none
}

fn is_stdint_type(name: Str) -> Bool {
  (name.starts_with("int") or name.starts_with("uint")) and name.ends_with("_t")
}

fn is_stdint_limit(name: Str) -> Bool {
  limit_prefixes.words().any(prefix => name.starts_with(prefix))
    and (name.ends_with("_MIN") or name.ends_with("_MAX") or name.ends_with("_WIDTH"))
}
