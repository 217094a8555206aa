// Lists of numbers that are looked up by a code, such as a part's or a bulletin's.
import ./names { Code }

pub type CodeIndex = Map<Code, List<Int>>

pub spec fn lists(index: CodeIndex, code: Code, value: Int) -> Bool {
  index.get(code) is some(values) and values.has(value)
}

// Puts `added` at the end of each of these codes' lists.
pub fn add(edit index: CodeIndex, codes: [Code], added: Int) {
  claim every code: Code, value: Int {
    lists(index, code, value)
      == (lists(old index, code, value) or (codes.has(code) and value == added))
  }

  for code in codes { index.get_or_insert(code, []).push(added) }
}
