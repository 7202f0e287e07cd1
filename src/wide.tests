import ./form_checks

test "the powers of ten are right" { form_checks.check_powers<Wide>() }
test "long sums carry" { form_checks.check_sums<Wide>() }
test "agrees with big integers where a word carries" { form_checks.check_edges<Wide>() }
test "agrees with big integers at every length" (seed: u64) { form_checks.check_random<Wide>(seed) }
