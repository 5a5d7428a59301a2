product,case_size,delay_days,order_cost,holding_cost,shortage_cost,opening_stock,service_target,order_days,delivery_days,min_order
coffee,12,3,15,0.02,0.10,150,,,,
filters,50,7,8,0.004,,200,98,,,
kettle,4,10,25,0.08,,6,90,,,
cocoa,6,4,10,0.015,,40,,,,
oat milk,8,12,12,0.01,,0,,,,
flour,12,2,6,0.02,,,,mon thu,mon fri,100
