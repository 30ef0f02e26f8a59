from_stop_id,to_stop_id,transfer_type,min_transfer_time
CENTRAL_M,CENTRAL_R,2,360
CENTRAL,COACH,2,480
