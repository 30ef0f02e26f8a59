service_id,date,exception_type
WEEKDAY,20270326,2
