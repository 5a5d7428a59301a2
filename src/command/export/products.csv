holding_cost,product,service_target,order_cost,case_size,delay_days,shortage_cost
0.03,"nails, 2""",,6,10,2,
0.1,tea,,3,1,1,0.4
0.05,crème,90,8,6,3,
