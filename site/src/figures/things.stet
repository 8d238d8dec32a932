// The figure that stands for each thing, a letter to a knot. dyes.stet says what the letters mean.
import ../things { Thing }

pub table drawing(thing: Thing) -> Str {
  :nana        => """
    ....www....
    ...wwnn....
    ...wwnn....
    ..wwwww....
    ..bbbbbb.yy
    .bbbbbbbn.y
    .bbbbbb...y
    .bbbbbb...y
    .bwbwbw...y
    .bbbbbb...y
    ..n..n....y
    """
  :idris       => """
    ...www...yy
    ...nnn..y.y
    ...nnn..y..
    ....n...y..
    .gggggggn..
    .g.ggg..y..
    .n.www..y..
    ...ggg..y..
    ...g.g..y..
    ...g.g..y..
    ..ww.ww.y..
    """
  :leyla       => """
    ....yyy....
    ...ynnny...
    ...ynnny...
    ...y.n.y...
    ..rrrrrrr..
    .r..rrr..r.
    .n..www..n.
    ...rrrrr...
    ..rrwrwrr..
    .rrrrrrrrr.
    ....n.n....
    """
  :anush       => """
    .....g.....
    ....nnn....
    ....nnn....
    b....n....b
    b..wwwww..b
    .bbwwwwwbb.
    ....rrr....
    ...wwwww...
    ..wwrwrww..
    ..wwwwwww..
    ....n.n....
    """
  :davit       => """
    .rr........
    .nn.....yy.
    .nn.....yyy
    wwww.y..y..
    wwwnyyy.y..
    .wwyrrryy..
    .wwyyyyyy..
    .wwyyyyy...
    .w.y.y.y...
    .w.y.y.y...
    ww.y.y.y...
    """
  :aram        => """
    y..wwwww...
    ....nnn...y
    ....nnn....
    .y...n...y.
    ...yyyyy...
    ..y.kkk.y..
    ..n.yyy.n..
    ....kkk....
    ....y.y....
    ....y.y....
    ...ww.ww...
    """
  :sona        => """
    ...........
    ...........
    n...rrr...n
    y..rnnnr..y
    .y..nnn..y.
    ..yyyyyyy..
    ....yyy....
    ...yryry...
    ..yyyyyyy..
    ....n.n....
    ....n.n....
    """
  :emin        => """
    ...bbb...n.
    ...nnn...n.
    ...nnn...n.
    ....n....n.
    .bbbbbbbnn.
    .b.www...n.
    .n.www...n.
    ...www..yyy
    ...b.b..yyy
    ...b.b..y.y
    ..ww.ww.y.y
    """
  :ruben       => """
    ....yyy....
    ....nnn....
    ....nnn....
    .....n.....
    ..wwwwwww..
    .ww.www.ww.
    .n..rrr..n.
    ....bbb....
    ....b.b....
    ....b.b....
    ...ww.ww...
    """
  :weavers     => """
    ...........
    .r...y...b.
    .n...n...n.
    .n...n...n.
    rrrnyyynbbb
    rrr.yyy.bbb
    .r...y...b.
    rrr.yyy.bbb
    rwr.ywy.bwb
    rrr.yyy.bbb
    n.n.n.n.n.n
    """
  :lale        => """
    ...........
    ...........
    ....yyy....
    ..rynnnyr..
    ...ynnny...
    ...ggggg...
    ..n.ggg.n..
    ...gwwwg...
    ..ggggggg..
    ....n.n....
    ....n.n....
    """
  :knotting    => """
    ....yyy....
    ....y.y....
    ..wwywyww..
    ..w.y.y.w..
    yyyyyyyyyyy
    y.w.y.y.w.y
    yyyyyyyyyyy
    ..w.y.y.w..
    ..wwywyww..
    ....y.y....
    ....yyy....
    """
  :pathfinding => """
    ...w.......
    ..www...w..
    .wwgww.www.
    .gggggggggg
    gggggyygggg
    ggggyyggggg
    gggggyyyggg
    gggggggyygg
    ggggyyyyggg
    ggyyygggggg
    .yyy.......
    """
  :reading     => """
    ...........
    .wwww.wwww.
    wwwwwnwwwww
    wkkkwnwkkkw
    wwwwwnwwwww
    wkkkwnwkkkw
    wwwwwnwwwww
    wkkkwnwkkkw
    wwwwwnwwwww
    rrrrrnrrrrr
    .....r.....
    """
  :haggling    => """
    .....y.....
    .yyyyyyyyy.
    .w...y...w.
    .w...y...w.
    w.w..y..w.w
    w.w..y..w.w
    rrr..y..rrr
    .....y.....
    .....y.....
    ....yyy....
    ..yyyyyyy..
    """
  :singing     => """
    ........ww.
    ..yy....w..
    .ykyr...w..
    .yyy...ww..
    ..yyy..ww..
    ..yyyyy...y
    ..yywwyyyy.
    ...yywwyy..
    ....yyyy...
    .....r.r...
    ....rr.rr..
    """
  :dyeing      => """
    ..b..r..b..
    ...b...b...
    ..b..r..b..
    ...........
    wwwwwwwwwww
    .bbbbbbbbb.
    .nnnnnnnnn.
    .nnrnrnrnn.
    .nnnnnnnnn.
    ..nnnnnnn..
    ..r.r.r.r..
    """
  :herbs       => """
    .....g.....
    .g..ggg..g.
    .gg..g..gg.
    ..gg.g.gg..
    ...ggggg...
    w....g....w
    gg...g...gg
    .ggg.g.ggg.
    ...ggggg...
    .....g.....
    ...nnnnn...
    """
  :touch       => """
    ....w.w....
    ..w.w.w....
    ..w.w.w.w..
    ..w.w.w.w..
    ..wwwwwww..
    w.wwwbwww..
    w.wwbkbww..
    wwwwwbwww..
    .wwwwwwww..
    ...wwwww...
    ...rrrrr...
    """
  :mare        => """
    .......n.w.
    ......nwww.
    ......nwkww
    .....nwww.w
    .nwwrrww...
    n.wwrrww...
    n.wwwwww...
    n.w.w..ww..
    ..w.w..w.w.
    ..w.w..w...
    ..n.n..n...
    """
  :bracelet    => """
    ...wwwww...
    ..ww.b.ww..
    .ww.....ww.
    ww.......ww
    w.........w
    bb.......bb
    w.........w
    ww.......ww
    .ww.....ww.
    ..ww.r.ww..
    ...wwwww...
    """
  :lute        => """
    .........ww
    ........nw.
    .......nn..
    ......nn...
    ..yyynn....
    .yyyyyy....
    yyykkyy....
    yyykkyy....
    yywyyyy....
    .yywyy.....
    ..yyy......
    """
  :loom        => """
    n.........n
    nnnnnnnnnnn
    n.w.w.w.w.n
    n.w.w.w.w.n
    n.w.w.w.w.n
    n.w.w.w.w.n
    n.rrrrrrr.n
    n.yryryry.n
    n.rrrrrrr.n
    nnnnnnnnnnn
    n.........n
    """
  :silver      => """
    ...y.y.y...
    ....yyy....
    .....r.....
    ...nnnnn...
    ..nnnnnnn..
    .nnnwwwnnn.
    .nnwwwwwnn.
    .nnnwwwnnn.
    ..nnnnnnn..
    ...........
    ww.ww.ww.ww
    """
  :orchard     => """
    ...ggggg...
    .ggygggygg.
    ggggggggggg
    gyggygyggyg
    ggggggggggg
    .ggygggygg.
    ...g.n.g...
    .....n.....
    .....n.....
    ....nnn....
    ..ggggggg..
    """
  :house       => """
    .....r.....
    ....rrr....
    ...rrrrr...
    ..rrrrrrr..
    .rrrrrrrrr.
    ..wwwwwww..
    ..wbwwwbw..
    ..wwwkwww..
    ..wwwkwww..
    ..wwwkwww..
    .nnnnnnnnn.
    """
  :flock       => """
    ...........
    ........yy.
    .......y.ny
    .wwwwww.nnn
    wwwwwwwwnn.
    wwwwwwwww..
    wwwwwwwww..
    .wwwwwww...
    .n.n..n.n..
    .n.n..n.n..
    .n.n..n.n..
    """
  :book        => """
    .yyyyyyyyy.
    .nbbbbbbby.
    .nbbbybbby.
    .nbbyyybby.
    .nbyyryyby.
    .nbbyyybby.
    .nbbbybbby.
    .nbbbbbbby.
    .nyyyyyyyy.
    .nwwwwwwww.
    .nnnnnnnnn.
    """
  :blue        => """
    .....b.....
    ....bbb....
    ...bbbbb...
    ...bbbbb...
    ..bbbbbbb..
    .bbbbwbbbb.
    .bbbwwwbbb.
    .bbbbwbbbb.
    .bbbbbbbbb.
    ..bbbbbbb..
    ...bbbbb...
    """
  :spectacles  => """
    ...........
    ...........
    y.........y
    y.........y
    .yyy...yyy.
    ybbbyyybbby
    ybwby.ybwby
    ybbby.ybbby
    .yyy...yyy.
    ...........
    ...........
    """
}
