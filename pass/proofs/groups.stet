// Why a loop over groups does what the loop over pixels does.

part of groups

proof fn repeats_add_up(entry: State, body: [Instruction], first: Int, more: Int) {
  require first >= 0 and more >= 0
  claim identical(entry.repeat(body, first).repeat(body, more), entry.repeat(body, first + more))

  if more > 0 { repeats_add_up(entry, body, first, more - 1) }
}

proof fn repeats_multiply(
  entry: State,
  body: [Instruction],
  whole: [Instruction],
  size: GroupSize,
  done: Int,
) {
  require done >= 0 and every state: State { identical(state.run(whole), state.repeat(body, size)) }
  claim identical(entry.repeat(whole, done), entry.repeat(body, done * size))

  if done > 0 {
    repeats_multiply(entry, body, whole, size, done - 1)
    repeats_add_up(entry, body, (done - 1) * size, size)
  }
}
