// The terms in which shape.stet's claims are written.
part of shape

spec fn are_masks(size: Int, places: Int, before_point: u64, last_digits: u64) -> Bool {
  every k in 0..8 {
    byte_of(before_point, k) == (if places > 0 and 8 - size <= k < 7 - places { 0xf } else { 0 })
      and byte_of(last_digits, k)
        == if k >= 8 - (if places > 0 { places } else { size }) { 0xf } else { 0 }
  }
}

spec fn Field.first(self) -> Int { @end() - @size - Int(@notation.is_negative) }

spec fn Field.text(self, line: [u8]) -> [u8] {
  if 0 <= @first() <= @end() <= line.size { line[@first()..@end()] } else { [] }
}

spec fn Field.has_digit_at(self, at: Int) -> Bool {
  @end() - @size <= at < @end() and (@notation.places == 0 or at != @end() - @notation.places - 1)
}

// Whether the line has a number here, with this sign and these places.
spec fn Field.is_in(self, line: [u8]) -> Bool {
  (@size == 0 or @end() <= line.size) and every at in @first()..@end() {
    if @has_digit_at(at) {
      '0' <= line[at] <= '9'
    } else {
      line[at] == if at < @end() - @size { '-' } else { '.' }
    }
  }
}

// The number that a text means, with all the places that it's written with. No text means 0.
spec fn written_units(text: [u8]) -> Int { numeral.units_at(text, numeral.fraction(text).size) }

spec fn Queue.quantity_in(self, line: [u8]) -> Figure {
  quantity = @quantity.text(line)
  exact.number(written_units(quantity), numeral.fraction(quantity).size)
}

spec fn Queue.cost_in(self, line: [u8]) -> Figure {
  quantity = @quantity.text(line)
  cost = @cost.text(line)
  if not @batch.is_per_unit {
    return exact.number(written_units(cost), numeral.fraction(cost).size)
  }

  exact.number(
    written_units(quantity) * written_units(cost),
    numeral.fraction(quantity).size + numeral.fraction(cost).size,
  )
}

// The batch's total, and then the first `count` entries of the queue.
spec fn Queue.all_quantities(self, count: Int) -> [Figure] {
  waiting = @quantity.all_digits_in(@quantities[..count.clamp(0, queue_size)])
  [@batch.total_quantity()] + @batch.quantities_of(waiting)
}

spec fn Queue.all_costs(self, count: Int) -> [Figure] {
  quantities = @quantity.all_digits_in(@quantities[..count.clamp(0, queue_size)])
  costs = @cost.all_digits_in(@costs[..count.clamp(0, queue_size)])
  [@batch.total_cost()] + @batch.costs_of(quantities, costs)
}

spec fn Queue.can_convert(self, count: Int) -> Bool {
  count <= queue_size and every at in 0..count {
    @quantity.can_convert(@quantities[at]) and @cost.can_convert(@costs[at])
  }
}

spec fn Queue.is_like(self, other: Queue<F>) -> Bool {
  identical(@quantity, other.quantity)
    and identical(@cost, other.cost)
    and @batch.is_like(other.batch)
}

// Where the content's first `count` words end.
spec fn end_of_words(content: [u8], count: Int) -> Int {
  decreases count
  claim 0 <= result <= content.size

  if count <= 0 {
    0
  } else {
    content.word_end(content.word_start(end_of_words(content, count - 1)))
  }
}

// Whether the field is just the content's word of this number, counting from 1.
spec fn Field.is_word(self, content: [u8], number: Int) -> Bool {
  @first() == content.word_start(end_of_words(content, number - 1))
    and @end() == end_of_words(content, number)
    and @size > 0
}

// Whether the fields are the numbers among an entry's first `count` words.
spec fn are_numbers(quantity: Field, cost: Field, content: [u8], count: Int) -> Bool {
  quantity.is_in(content)
    and cost.is_in(content)
    and if count >= 6 {
      quantity.is_word(content, 3) and cost.is_word(content, 6)
    } else {
      quantity.size == 0 and if count >= 3 { cost.is_word(content, 3) } else { cost.size == 0 }
    }
}

// Whether a line has to begin with the content, but may have any digits in the two fields, and
// can't have a `#` right after its last word. If the quantity has a minus sign, a digit may have to
// be 0.
spec fn is_pattern(
  model: [u8; window],
  slack: [u8; window],
  content: [u8],
  quantity: Field,
  cost: Field,
) -> Bool {
  every at in 0..window {
    if at == content.size and content.last() is some(byte) and not byte.is_space() {
      model[at] == '#' + 1 and slack[at] == 254
    } else if at >= content.size {
      slack[at] == 255
    } else if quantity.has_digit_at(at) or cost.has_digit_at(at) {
      model[at] == '0' and (slack[at] == 9 or (slack[at] == 0 and quantity.notation.is_negative))
    } else {
      model[at] == content[at] and slack[at] == 0
    }
  }
}

// `content` is an entry's line, up to the end of its last word.
spec fn Shape.is_of(self, content: [u8]) -> Bool {
  words = content.word_list()
  content.size == @ink.bit_width()
    and content.size < window
    and are_numbers(@queue.quantity, @queue.cost, content, words.size)
    and @queue.batch.is_per_unit == (words.size >= 5 and words[4] == "at")
    and is_pattern(@model, @slack, content, @queue.quantity, @queue.cost)
}

spec fn Shape.matches(self, line: [u8], ink: u64) -> Bool {
  ink == @ink and is_within(line, @model, @slack)
}

spec fn is_within(line: [u8], model: [u8; window], slack: [u8; window]) -> Bool {
  line.size == window and every at in 0..window { line[at] -% model[at] <= slack[at] }
}

// Whether the model and the slack allow only a number of this notation in the field.
spec fn Field.is_fixed_by(self, model: [u8; window], slack: [u8; window]) -> Bool {
  @is_in(model) and every at in @first()..@end() {
    if @has_digit_at(at) { model[at] == '0' and slack[at] <= 9 } else { slack[at] == 0 }
  }
}

spec fn Field.stays_zero(self, slack: [u8; window]) -> Bool {
  every at in @digits_start()..@end() { slack[at] == 0 }
}

spec fn Shape.has_number_at(self, at: Int) -> Bool {
  @queue.quantity.has_digit_at(at) or @queue.cost.has_digit_at(at)
}
