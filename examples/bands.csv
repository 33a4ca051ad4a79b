name,center_hz,width_octaves,step_db,min_step,max_step
low,250,2,1,-12,12
low-mid,500,2,1,-12,12
mid,1000,2,1,-12,12
high-mid,2000,1.5,1,-12,12
presence,4000,1.5,1,-12,12
high,8000,1.5,1,-12,12
