worker,date,event,hours
Ana,1988-04-02,birth,
Ana,2014-03-10,hire,
Ana,2014-12-31,hours,1600
Ana,2015-10-30,hours,1720.5
Ana,2015-11-02,leave,960
Ana,2016-04-15,termination,
Ana,2022-09-06,rehire,
Ana,2022-12-31,hours,640
Ana,2023-12-31,hours,2010
Ana,2024-05-31,hours,850
Ben,1995-11-20,birth,
Ben,2016-06-01,hire,
Ben,2016-12-31,hours,1150
Ben,2017-08-18,hours,480
Ben,2017-08-18,termination,
Ben,2023-05-01,rehire,
Ben,2023-12-31,hours,1300
