{"worker":"Ana","costly_on":"2029-12-31","as_of":"2024-06-30","participation":{"years":1,"eligible_on":"2015-07-01","entries":[{"date":"2015-07-01","through":"2016-04-15","status":"entered","breaks_could_delay":false},{"date":"2022-09-06","status":"entered","breaks_could_delay":false}]},"service":{"counted":3,"suspended":0,"erased":0,"breaks_in_a_row":0,"percent":40},"frozen":[{"earned_before":"2017-01-01","percent":20,"frozen_on":"2021-12-31"}],"absence":{"break_on":"2025-12-31","suspended_on":"2025-12-31","frozen_on":"2029-12-31","to_avoid":{"from":"2029-01-01","more_than":500.00}},"rows":[{"year":{"number":2014,"period":{"first":"2014-01-01","last":"2014-12-31"},"worked":1600.00,"leave":0.00,"kind":"service"},"service":{"counted":1,"suspended":0,"erased":0,"breaks_in_a_row":0,"percent":0}},{"year":{"number":2015,"period":{"first":"2015-01-01","last":"2015-12-31"},"worked":1720.50,"leave":0.00,"kind":"service"},"service":{"counted":2,"suspended":0,"erased":0,"breaks_in_a_row":0,"percent":20}},{"year":{"number":2016,"period":{"first":"2016-01-01","last":"2016-12-31"},"worked":0.00,"leave":501.00,"kind":"protected"},"service":{"counted":2,"suspended":0,"erased":0,"breaks_in_a_row":0,"percent":20}},{"year":{"number":2017,"period":{"first":"2017-01-01","last":"2017-12-31"},"worked":0.00,"leave":0.00,"kind":"break_in_service"},"change":{"suspended":2},"service":{"counted":0,"suspended":2,"erased":0,"breaks_in_a_row":1,"percent":20}},{"year":{"number":2018,"period":{"first":"2018-01-01","last":"2018-12-31"},"worked":0.00,"leave":0.00,"kind":"break_in_service"},"service":{"counted":0,"suspended":2,"erased":0,"breaks_in_a_row":2,"percent":20}},{"year":{"number":2019,"period":{"first":"2019-01-01","last":"2019-12-31"},"worked":0.00,"leave":0.00,"kind":"break_in_service"},"service":{"counted":0,"suspended":2,"erased":0,"breaks_in_a_row":3,"percent":20}},{"year":{"number":2020,"period":{"first":"2020-01-01","last":"2020-12-31"},"worked":0.00,"leave":0.00,"kind":"break_in_service"},"service":{"counted":0,"suspended":2,"erased":0,"breaks_in_a_row":4,"percent":20}},{"year":{"number":2021,"period":{"first":"2021-01-01","last":"2021-12-31"},"worked":0.00,"leave":0.00,"kind":"break_in_service"},"service":{"counted":0,"suspended":2,"erased":0,"breaks_in_a_row":5,"percent":20}},{"year":{"number":2022,"period":{"first":"2022-01-01","last":"2022-12-31"},"worked":640.00,"leave":0.00,"kind":"neutral"},"service":{"counted":0,"suspended":2,"erased":0,"breaks_in_a_row":0,"percent":20}},{"year":{"number":2023,"period":{"first":"2023-01-01","last":"2023-12-31"},"worked":2010.00,"leave":0.00,"kind":"service"},"change":{"restored":2},"service":{"counted":3,"suspended":0,"erased":0,"breaks_in_a_row":0,"percent":40}},{"year":{"number":2024,"period":{"first":"2024-01-01","last":"2024-12-31"},"worked":850.00,"leave":0.00,"kind":"open"},"service":{"counted":3,"suspended":0,"erased":0,"breaks_in_a_row":0,"percent":40}}]}
{"worker":"Ben","costly_on":"2028-12-31","as_of":"2024-06-30","participation":{"years":1,"eligible_on":"2024-07-01","entries":[{"date":"2017-07-01","through":"2017-08-18","status":"entered","breaks_could_delay":false},{"date":"2024-07-01","status":"upcoming","breaks_could_delay":false}]},"service":{"counted":1,"suspended":0,"erased":1,"breaks_in_a_row":0,"percent":0},"frozen":[],"absence":{"break_on":"2024-12-31","suspended_on":"2024-12-31","erased_on":"2028-12-31","frozen_on":"2028-12-31","to_avoid":{"from":"2028-01-01","more_than":500.00}},"rows":[{"year":{"number":2016,"period":{"first":"2016-01-01","last":"2016-12-31"},"worked":1150.00,"leave":0.00,"kind":"service"},"service":{"counted":1,"suspended":0,"erased":0,"breaks_in_a_row":0,"percent":0}},{"year":{"number":2017,"period":{"first":"2017-01-01","last":"2017-12-31"},"worked":480.00,"leave":0.00,"kind":"break_in_service"},"change":{"suspended":1},"service":{"counted":0,"suspended":1,"erased":0,"breaks_in_a_row":1,"percent":0}},{"year":{"number":2018,"period":{"first":"2018-01-01","last":"2018-12-31"},"worked":0.00,"leave":0.00,"kind":"break_in_service"},"service":{"counted":0,"suspended":1,"erased":0,"breaks_in_a_row":2,"percent":0}},{"year":{"number":2019,"period":{"first":"2019-01-01","last":"2019-12-31"},"worked":0.00,"leave":0.00,"kind":"break_in_service"},"service":{"counted":0,"suspended":1,"erased":0,"breaks_in_a_row":3,"percent":0}},{"year":{"number":2020,"period":{"first":"2020-01-01","last":"2020-12-31"},"worked":0.00,"leave":0.00,"kind":"break_in_service"},"service":{"counted":0,"suspended":1,"erased":0,"breaks_in_a_row":4,"percent":0}},{"year":{"number":2021,"period":{"first":"2021-01-01","last":"2021-12-31"},"worked":0.00,"leave":0.00,"kind":"break_in_service"},"change":{"erased":1},"service":{"counted":0,"suspended":0,"erased":1,"breaks_in_a_row":5,"percent":0}},{"year":{"number":2022,"period":{"first":"2022-01-01","last":"2022-12-31"},"worked":0.00,"leave":0.00,"kind":"break_in_service"},"service":{"counted":0,"suspended":0,"erased":1,"breaks_in_a_row":6,"percent":0}},{"year":{"number":2023,"period":{"first":"2023-01-01","last":"2023-12-31"},"worked":1300.00,"leave":0.00,"kind":"service"},"service":{"counted":1,"suspended":0,"erased":1,"breaks_in_a_row":0,"percent":0}},{"year":{"number":2024,"period":{"first":"2024-01-01","last":"2024-12-31"},"worked":0.00,"leave":0.00,"kind":"open"},"service":{"counted":1,"suspended":0,"erased":1,"breaks_in_a_row":0,"percent":0}}]}
