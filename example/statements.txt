Ana, as of 2024-06-30
Plan year   Worked  Leave  Kind       Counted  Owned  Earlier service
2014-01-01    1600      0  service          1     0%
2015-01-01  1720.5      0  service          2    20%
2016-01-01       0    501  protected        2    20%
2017-01-01       0      0  break            0    20%  2 years suspended
2018-01-01       0      0  break            0    20%
2019-01-01       0      0  break            0    20%
2020-01-01       0      0  break            0    20%
2021-01-01       0      0  break            0    20%
2022-01-01     640      0  neutral          0    20%
2023-01-01    2010      0  service          3    40%  2 years restored
2024-01-01     850      0  open             3    40%
Entered the plan on 2015-07-01, through 2016-04-15.
Entered the plan on 2022-09-06.
Owns 20% of the pension earned before 2017-01-01, frozen on 2021-12-31.
Owns 40% of the pension earned since 2017-01-01.
With no more hours:
  next break on 2025-12-31
  service suspended on 2025-12-31
  percentage frozen on 2029-12-31
An absence would become costly on 2029-12-31.
The last chance to avoid that is to work more than 500 hours from 2029-01-01 through 2029-12-31.

Ben, as of 2024-06-30
Plan year   Worked  Leave  Kind     Counted  Owned  Earlier service
2016-01-01    1150      0  service        1     0%
2017-01-01     480      0  break          0     0%  1 year suspended
2018-01-01       0      0  break          0     0%
2019-01-01       0      0  break          0     0%
2020-01-01       0      0  break          0     0%
2021-01-01       0      0  break          0     0%  1 year erased
2022-01-01       0      0  break          0     0%
2023-01-01    1300      0  service        1     0%
2024-01-01       0      0  open           1     0%
Entered the plan on 2017-07-01, through 2017-08-18.
Will enter the plan on 2024-07-01, if still employed.
Owns 0% of the pension.
With no more hours:
  next break on 2024-12-31
  service suspended on 2024-12-31
  service erased on 2028-12-31
  percentage frozen on 2028-12-31
An absence would become costly on 2028-12-31.
The last chance to avoid that is to work more than 500 hours from 2028-01-01 through 2028-12-31.

