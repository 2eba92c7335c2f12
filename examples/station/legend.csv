color,name,texture
#ffffff,Concourse,blank
#202020,Wall,solid
#f2c230,Platform,
#7a5c3e,Tracks,
#e03c31,Stairs,
#3b7dd8,Ticket office,
#4caf50,Shops,
#9b59b6,Toilets,
#ff8800,Lottery stand,
