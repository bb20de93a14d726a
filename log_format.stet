// Says what a log's bytes mean, for the claims on logging and replay. None of it is ever run.

import leb128

// The bytes that hold these inputs.
pub spec fn log_of(inputs: [List<u8>]) -> [u8] {
  inputs.flat_map(input => leb128.encoding(input.size) + input)
}

// Reads one of a log's inputs, where the first is number 0.
pub spec fn nth_input(bytes: [u8], number: Int) -> [u8]? {
  (input, _) = try split_input(try after_inputs(bytes, number))
  input
}

pub spec fn after_inputs(bytes: [u8], count: Int) -> [u8]? {
  if count <= 0 { return bytes }
  (_, rest) = try split_input(try after_inputs(bytes, count - 1))
  rest
}

spec fn split_input(bytes: [u8]) -> ([u8], [u8])? {
  start = leb128.end(bytes, 0)
  end = start + Int(leb128.first(bytes))
  if start > 0 and end <= bytes.size { (bytes[start..end], bytes[end..]) } else { none }
}

// A file that several appends have made is the log of all their inputs. No proof calls this,
// but it's what links `input_log.append`'s claim about one append to `log_reads_back`, which is
// about a whole file.
pub proof fn logs_join(earlier: [List<u8>], later: [List<u8>]) {
  claim log_of(earlier) + log_of(later) == log_of(earlier + later)
}

// Each input that's logged reads back, in its place.
pub proof fn log_reads_back(inputs: [List<u8>], number: Int) {
  require 0 <= number <= inputs.size, every input in inputs { input.size <= u64.max_value() }
  decreases number
  claim after_inputs(log_of(inputs), number) == log_of(inputs[number..])
  claim if number < inputs.size { nth_input(log_of(inputs), number) == inputs[number] }

  if number < inputs.size { input_splits_off(inputs, number) }
  if number > 0 {
    input_splits_off(inputs, number - 1)
    log_reads_back(inputs, number - 1)
  }
}

proof fn input_splits_off(inputs: [List<u8>], number: Int) {
  require 0 <= number < inputs.size, inputs[number].size <= u64.max_value()
  claim split_input(log_of(inputs[number..])) is some((input, rest))
    and input == inputs[number]
    and rest == log_of(inputs[number + 1..])

  prove inputs[number..] == [inputs[number]] + inputs[number + 1..]
}
