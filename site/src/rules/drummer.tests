fn shown(drummer: Drummer) -> List<(Int, Int)> {
  Limb.all.map(limb => (Int(drummer.speeds(limb).run), Int(drummer.speeds(limb).double)))
}

test "My own starts as a copy of the drummer that was playing" {
  (skill, hands, feet) = each(
    (Skill.beginner, (93, 120), (71, 95)),
    (:gigging, (136, 180), (111, 150)),
    (:virtuoso, (176, 230), (142, 190)),
  )
  own = Drummer(skill).as_own()
  expect shown(own) == [hands, hands, feet, feet] and own.pace() == skill
  expect own.with_skill(each(Skill.beginner, :virtuoso)).as_own() == own
}

const foot = Speeds { run: 111, double: 150 }

expect foot.with_run(160) == Speeds { run: 160, double: 160 }
expect foot.with_run(40) == Speeds { run: 40, double: 150 }
expect foot.with_double(111) == Speeds { run: 111, double: 111 }
expect foot.with_run(each(39, 251)) is none
expect foot.with_double(each(110, 251)) is none
