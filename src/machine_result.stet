// Prints the value that a run returns. That forces each delay in it, so the machine goes on
// running, and a collection has to keep the pieces that are still to be printed.
part of machine

// A part of the result that's still to be printed.
type Piece = text(Text) | value(Value) | rest_of_list(Value)

fn Machine.print(edit self, result: Value, write: fn(Str)) {
  proved require @heap.holds(result)

  @unprinted.push(:value(result))
  while @unprinted.pop() is some(piece) {
    match piece {
      :text(text) => write(text)
      :value(value) => match @forced(value) {
        :constant(constant) => write(printer.constant_text(constant))
        :joined(:pair, address) => {
          (first, second) = @heap.parts(address)
          write("(")
          @unprinted.extend([:text(")"), :value(second), :text(", "), :value(first)])
        }
        :joined(:cell, address) => @print_cell("[", address, write)
        :delay(_) => fail Fault.delay_in_delay
        :forgotten => panic("a forgotten variable is never loaded")
      }
      :rest_of_list(rest) => match @forced(rest) {
        :constant(:empty) => write("]")
        :joined(:cell, address) => @print_cell(", ", address, write)
        other => fail Fault.mismatch(:rest_of_list, other)
      }
    }
  }
}

fn Machine.print_cell(edit self, before: Str, address: Address, write: fn(Str)) {
  proved require @heap.holds(:joined(:cell, address))

  (item, rest) = @heap.parts(address)
  write(before)
  @unprinted.extend([:rest_of_list(rest), :value(item)])
}

fn Machine.forced(edit self, value: Value) -> Value {
  proved require @heap.holds(value)
  claim if succeeds { @heap.holds(result) }

  @force(value, :inner)
  @execute()
}
