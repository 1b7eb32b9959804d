// Why the way that refunds are matched never charges the wrong owner.
import ./refund_rules {
  Decision, are_in_order, charge_only_true_owners, could_be_true, fits, is_surely_back, is_twin,
}
import ./sales { Sale }

// Whether the sale had been ruled out by the time of this turn.
spec fn is_ruled_out(decisions: [Decision], sales: [Sale], turn: Int, at: Int) -> Bool {
  0 <= at < sales.size and is_surely_back(sales[at]) and any earlier, decision in decisions {
    earlier < turn and decision.charged is some(charged) and charged == at
  }
}

// Each charge had one possible owner, and only ruled its sale out if every rival was a twin.
pub spec fn are_cautious(decisions: [Decision], sales: [Sale]) -> Bool {
  opaque

  every turn, decision in decisions {
    if decision.charged is some(chosen) {
      chosen < sales.size and every at, rival in sales {
        if fits(decision.refund, rival) and not is_ruled_out(decisions, sales, turn, at) {
          rival.goods.donor == sales[chosen].goods.donor
            and (at == chosen
              or not is_surely_back(sales[chosen])
              or is_twin(rival, sales[chosen], decision.refund.place))
        }
      }
    }
  }
}

// From this turn on, the refunds could be for these sales, none of which has been ruled out.
spec fn explains_rest(truth: [Size], decisions: [Decision], sales: [Sale], from: Size) -> Bool {
  truth.size <= decisions.size and every turn in from..truth.size {
    if decisions[turn].charged is not none {
      truth[turn] < sales.size
        and fits(decisions[turn].refund, sales[truth[turn]])
        and not is_ruled_out(decisions, sales, from, truth[turn])
        and every earlier in from..turn {
          decisions[earlier].charged is none or truth[earlier] != truth[turn]
        }
    }
  }
}

// If a charge rules out a sale that really came back later, the item that really came back now is
// its twin. Swapping the two gives a story that's just as good, with the same owners.
proof fn owners_agree(truth: [Size], decisions: [Decision], sales: [Sale], from: Size) {
  require are_cautious(decisions, sales), are_in_order(decisions.map(each => each.refund))
  require explains_rest(truth, decisions, sales, from)
  claim every turn in from..truth.size {
    if decisions[turn].charged is some(charged) {
      charged < sales.size and sales[charged].goods.donor == sales[truth[turn]].goods.donor
    }
  }

  decreases truth.size - from

  if from >= truth.size { return }
  if decisions[from].charged is some(chosen) and is_surely_back(sales[chosen]) {
    swapped = truth.map(at => if at == chosen { truth[from] } else { at })
    owners_agree(swapped, decisions, sales, from + 1)
  } else {
    owners_agree(truth, decisions, sales, from + 1)
  }
}

pub proof fn caution_is_enough(decisions: [Decision], sales: [Sale]) {
  require are_cautious(decisions, sales), are_in_order(decisions.map(each => each.refund))
  claim charge_only_true_owners(decisions, sales)

  prove every truth: List<Size> {
    if could_be_true(truth, decisions, sales) {
      every turn, at in truth {
        if decisions[turn].charged is some(charged) {
          charged < sales.size and sales[charged].goods.donor == sales[at].goods.donor
        }
      }
    }
  } by {
    owners_agree(truth, decisions, sales, 0)
  }
}
