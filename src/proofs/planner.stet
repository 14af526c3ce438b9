part of planner

spec fn Search.fits(self, limits: Limits) -> Bool {
  @best.fits(limits, @reached)
    and all_fit(@drafts, limits, @reached)
    and have_at_most(@drafts, @best.requested.at_risk)
}

spec fn Search.is_true(self, ground: Ground, limits: Limits) -> Bool {
  @best.is_true(ground, limits) and are_ready(@drafts, ground, limits, @reached)
}

proof fn same_at_risk_in(entries: [Entry], missing: BlockSet, ground: Ground) {
  require ground.has_at_risk_of(missing)
  claim at_risk_in(entries, missing, ground.recorder)
    == at_risk_in(entries, ground.wanted, ground.recorder)
}
