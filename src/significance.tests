import math { pi }

test "critical values match the published tables" {
  expect critical_value(0.95, 1.0).is_near(12.706204736, 1e-8)
  expect critical_value(0.95, 5.0).is_near(2.570581836, 1e-8)
  expect critical_value(0.99, 30.0).is_near(2.749995654, 1e-8)
  expect critical_value(0.95, 1000.0).is_near(1.962339081, 1e-8)
}

test "Student's distribution matches its closed forms, and tends to the normal one" {
  t = F64(each(0..60)) / 10.0
  expect student_p_value(t, 1.0, 1.0).is_near(1.0 - 2.0 * t.atan() / pi, 1e-13)
  expect student_p_value(t, 1.0, 2.0).is_near(1.0 - t / (2.0 + t * t).sqrt(), 1e-13)
  expect student_p_value(t, 1.0, 1e7).is_near(normal_p_value(t, 1.0), 1e-7)
}

test "with no noise, any jump is certain and no jump is no evidence" {
  expect (normal_p_value(0.0, 0.0), student_p_value(0.0, 0.0, 5.0)) == (1.0, 1.0)
  expect (normal_p_value(1.0, 0.0), student_p_value(1.0, 0.0, 5.0)) == (0.0, 0.0)
}

expect normal_p_value(-2.0, 2.0).is_near(0.3173105078629141, 1e-14)
expect is_significant(0.03, 1, 0.95) and not is_significant(0.03, 2, 0.95)
