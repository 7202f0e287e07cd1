import ./form_checks

test "the powers of ten are right" { form_checks.check_powers<Limbs>() }
test "long sums carry" { form_checks.check_sums<Limbs>() }
test "agrees with big integers where a limb carries" { form_checks.check_edges<Limbs>() }

test "agrees with big integers at every length" (seed: u64) {
  form_checks.check_random<Limbs>(seed)
}
