agency_id,agency_name,agency_url,agency_timezone
RT,Riverton Transit,https://transit.example,Europe/London
