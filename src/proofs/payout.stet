// Why a payout suits every place that has its attempts.

part of payout

pub proof fn attempts_give_the_payout(
  own: Payout,
  attempts: [Attempt],
  all: [Trial],
  outcome: Int,
) {
  require own.is_for(trials_of(attempts), outcome), stand_for(attempts, all)
  claim own.is_for(all, outcome)
  claim (own.chance.top() > 0) == (trials.chance_of(all, outcome).top > 0)

  reduced = trials_of(attempts)
  trials.alike_trials_agree(reduced, all)
  trials.equal_in_turn(
    own.chance.ratio(),
    trials.chance_of(reduced, outcome),
    trials.chance_of(all, outcome),
  )
  trials.equal_in_turn(
    own.mean.ratio(),
    trials.mean_of(reduced, outcome),
    trials.mean_of(all, outcome),
  )
}
