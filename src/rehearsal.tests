import ./fixtures { hoops_with }

test "a safe routine is called safe" {
  expect rehearse(hoops_with([2, 4, 4]), [0, 1, 0, 2])
    == ["Rehearsing A B A C (4 beats).", "Safe: every hoop stays up. This would score 39."]
}

test "each fall is explained" {
  expect rehearse(hoops_with([2, 3, 4, 9, 6]), [0, 4, 1, 1, 2, 0]) == [
    "Rehearsing A E B B C A (6 beats).",
    "Not every hoop stays up. This would score -40.",
    "  A (limit 2) falls on beat 3: it waits too long after beat 1.",
    "  B (limit 3) falls on beat 7: it waits too long after beat 4, as the routine repeats.",
    "  C (limit 4) falls on beat 4: its first push comes too late.",
    "  D (limit 9) falls on beat 9: it's never pushed.",
  ]
}
