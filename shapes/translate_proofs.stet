// The definitions and lemmas that only the proofs in translate.stet use.

part of translate
