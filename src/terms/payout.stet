// The terms in which payout.stet's claims are written.
part of payout

spec fn worth<F: Form>(amounts: [Amount<F>]) -> Int { amounts.sum(each => each.number().value) }

// An amount with no more places than the scale is a whole number of the scale's last place.
spec fn are_whole<F: Form>(amounts: [Amount<F>], scale: Int) -> Bool {
  every each in amounts { each.places <= scale }
}

spec fn delivery_values<F: Form>(member: Member<F>) -> [Figure] {
  member.dealings.deliveries.map(entry => entry.exact_cost())
}

spec fn advance_values<F: Form>(member: Member<F>) -> [Figure] {
  member.dealings.advances.map(advance => advance.amount.number())
}

spec fn is_payable<F: Form>(books: Ledger<F>) -> Bool {
  (every split in books.splits { split.amount.places <= books.scale })
    and (if books.minimum is some(rule) { rule.amount.places <= books.scale })
    and every member in books.members {
      every advance in member.dealings.advances { advance.amount.places <= books.scale }
    }
}

// The minimum's value, which is 0 if there's no such line.
spec fn value_of<F: Form>(rule: Minimum<F>?) -> Int { rule?.amount.number().value else 0 }

spec fn is_left_out<F: Form>(
  held: Amount<F>,
  basis: [Amount<F>],
  shared: Amount<F>,
  least: Int,
) -> Bool {
  minimum.is_under(held.number().value, worth(basis), shared.number().value, least)
}

// The basis as whole numbers in the same proportion, but with 0 for each member who's left out.
spec fn remaining_weights<F: Form>(basis: [Amount<F>], shared: Amount<F>, least: Int) -> [Int] {
  opaque

  places = amount.most_places(basis)
  basis.map(held => if is_left_out(held, basis, shared, least) { 0 } else { held.units_at(places) })
}

// Whether those who are left out have a part of 0, and everyone else has at least the minimum of a
// gain.
spec fn keeps_minimum<F: Form>(
  parts: [Amount<F>],
  basis: [Amount<F>],
  shared: Amount<F>,
  least: Int,
) -> Bool {
  opaque

  parts.size == basis.size and every at, held in basis {
    if is_left_out(held, basis, shared, least) {
      parts[at].is_zero()
    } else {
      shared.number().value <= 0 or parts[at].number().value >= least
    }
  }
}

// Whether the parts are `shared`, split in proportion to the weights as any amount is split by
// shares.
spec fn are_parts_of<F: Form>(parts: [Amount<F>], shared: Amount<F>, weights: [Int]) -> Bool {
  units = parts.map(part => part.units.value())
  is_near(units, shared.units.value(), weights, weights.sum())
    and is_fair(units, shared.units.value(), weights, weights.sum())
    and every part in parts {
      part.places == shared.places and (part.is_zero() or part.is_negative == shared.is_negative)
    }
}

spec fn gives_nothing_for_nothing<F: Form>(parts: [Amount<F>], basis: [Amount<F>]) -> Bool {
  parts.size == basis.size and every at, held in basis { not held.is_zero() or parts[at].is_zero() }
}

// Whether everyone has a part who has as much in the basis as someone who does.
spec fn favors_nobody<F: Form>(parts: [Amount<F>], basis: [Amount<F>]) -> Bool {
  opaque

  parts.size == basis.size and every i in 0..basis.size {
    every j in 0..basis.size {
      if basis[i].number().value <= basis[j].number().value and not parts[i].is_zero() {
        not parts[j].is_zero()
      }
    }
  }
}

// Whether what's due is paid if it's above 0, and is owed if it's below, with no more places.
spec fn is_settled<F: Form>(due: Figure, pay: Amount<F>, owes: Amount<F>) -> Bool {
  pay.number().value == max(due.value, 0)
    and owes.number().value == max(-due.value, 0)
    and max(pay.places, owes.places) <= due.places
}

spec fn due_at<F: Form>(
  parts: Column<F>,
  splits: Column<F>,
  advances: Column<F>,
  at: Int,
) -> Figure {
  parts.number_at(at).plus(splits.number_at(at)).minus(advances.number_at(at))
}

spec fn Column.number_at(self, at: Int) -> Figure {
  @cells.get(at)?.number() else exact.number(0, 0)
}

// Whether the first table is right. The cut net is what's reserved and shared.
spec fn Payout.has_totals_of(self, books: Ledger<F>) -> Bool {
  cut = @reserve.number().plus(@shared.number())
  @net.number().value == books.net().value
    and cut.places == books.scale
    and cut.is_cut_from(books.net(), books.scale)
    and @fraction.number().value == books.net().value - cut.value
    and books.reserve.keeps(@reserve, cut)
}

spec fn Payout.has_basis_of(self, books: Ledger<F>) -> Bool {
  @is_by_deliveries == (any member in books.members { member.dealings.deliveries.size > 0 })
    and @basis.cells.size == books.members.size
    and worth(@basis.cells) != 0
    and (every member in books.members { exact.sum(delivery_values(member)).value >= 0 })
    and every at, member in books.members {
      @basis.number_at(at)
        == if @is_by_deliveries {
          exact.sum(delivery_values(member))
        } else {
          member.shares.number()
        }
    }
}

spec fn Payout.settles_with(self, members: [Member<F>]) -> Bool {
  @parts.cells.size == members.size
    and @splits.cells.size == members.size
    and @advances.cells.size == members.size
    and @pay.cells.size == members.size
    and @owes.cells.size == members.size
    and every at, member in members {
      @advances.number_at(at) == exact.sum(advance_values(member))
        and is_settled(due_at(@parts, @splits, @advances, at), @pay.cells[at], @owes.cells[at])
    }
}
