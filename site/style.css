@import "stet/look";

@palette { color: #ffc247 }

#tower { display: block; width: 900px; height: 560px }
