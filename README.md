# decodegen

Turns a file of sixteen-bit instruction patterns into a decoder.
