design,quantity,series,parallel,min_cell_mah,max_cell_mah,max_cell_mohm,cell_spread_mah,cell_spread_mohm,group_spread_mah
drill,1,3,2,2400,2700,25,50,3,10
torch,2,2,1,2400,2700,25,20,2,10
