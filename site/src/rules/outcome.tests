pub fn played(trial: Trial, score: Int, flicks: Int) -> Outcome { Outcome { trial, score, flicks } }

test "the goal earns one star, 90 two and 100 three" {
  (trial, goal) = each((Trial.first, 40), (Trial.fifth, 80))
  scores = [0, goal - 1, goal, 89, 90, 99, 100]
  expect scores.map(score => played(trial, score, 3).stars()) == [0, 0, 1, 1, 2, 2, 3]
}

test "a result that no trial could have given can't be read" {
  expect json.try_decode<Outcome>(`{"trial":"first","score":100,"flicks":3}`)
    == played(:first, 100, 3)
  text = each(
    `{"trial":"first","score":101,"flicks":3}`,
    `{"trial":"first","score":-1,"flicks":3}`,
    `{"trial":"first","score":50,"flicks":4}`,
    `{"trial":"sixth","score":50,"flicks":3}`,
    `{}`,
    `nonsense`,
  )
  expect json.try_decode<Outcome>(text) is none
}
