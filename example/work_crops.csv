name,target,dark_hours,lamp_output,lamp_kw,dark_before,work_from,work_until
Tomato,10,6,1,10,6,5,14
