// Every way to meet each commission in par, as the codes of the posts to flip. Finding them means
// solving up to 100,000 plans, which is too slow for a hint. So they're listed here, and
// par_routes.tests finds them all again. If a commission changes, that test prints its new list.
import ./commission { Commission }

pub fn par_routes(commission: Commission) -> List<Text> {
  match commission {
    :first => ["04 11", "11 04", "21 34", "34 21"]
    :second => ["12 43"]
    :third => [
      "01 30 55", "01 55 30", "20 44 46", "20 46 44", "21 30 55", "21 55 30", "44 20 46",
      "44 46 20", "46 01 30", "46 20 44", "46 21 30", "46 44 20",
    ]
    :fourth => [
      "10 40 54", "10 54 40", "14 13 40", "14 40 13", "40 10 54", "40 14 13", "40 30 54",
      "40 54 10", "40 54 30", "54 10 40", "54 40 10", "54 40 30",
    ]
    :fifth => ["01 02 40", "01 40 02", "31 02 40", "31 40 02"]
    :sixth => ["52 52 42", "55 52 42"]
    :seventh => ["51 51 61 41", "54 51 61 41"]
    :eighth => ["04 21 20 30", "21 04 20 30", "21 20 04 30", "21 20 30 04"]
    :ninth => [
      "03 13 11 25", "03 13 25 11", "03 25 13 11", "13 03 02 23", "13 03 02 25", "13 03 23 02",
      "13 03 25 02", "13 25 03 02", "25 13 03 02",
    ]
    :tenth => [
      "16 44 24 74 64", "16 44 64 74 64", "44 16 24 74 64", "44 16 64 74 64", "44 24 15 74 64",
      "44 24 74 15 64", "44 24 74 64 15", "44 64 15 74 64", "44 64 74 15 64", "44 64 74 64 15",
    ]
    :eleventh => [
      "20 10 24 30 40", "20 24 10 30 40", "20 24 30 10 40", "20 24 30 40 10", "21 10 24 30 40",
      "21 24 10 30 40", "21 24 30 10 40", "21 24 30 40 10", "33 20 10 30 40", "33 20 30 10 40",
      "33 20 30 40 10", "33 21 10 30 40", "33 21 30 10 40", "33 21 30 40 10", "33 40 20 10 40",
      "33 40 20 40 10", "33 40 21 10 40", "33 40 21 40 10", "33 40 50 20 10", "33 40 50 21 10",
    ]
    :twelfth => [
      "54 56 71 22 40", "54 56 71 40 22", "54 71 22 40 56", "54 71 22 56 40", "54 71 40 22 56",
      "54 71 40 56 22", "54 71 56 22 40", "54 71 56 40 22", "71 22 40 54 56", "71 22 54 40 56",
      "71 22 54 56 40", "71 40 22 54 56", "71 40 54 22 56", "71 40 54 56 22", "71 54 22 40 56",
      "71 54 22 56 40", "71 54 40 22 56", "71 54 40 56 22", "71 54 56 22 40", "71 54 56 40 22",
    ]
  }
}
