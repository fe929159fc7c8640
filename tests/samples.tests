// What earlier versions of the package saved, oldest first. All of it still has to load, so never
// edit a sample.

// A withdrawal of 2 from a starting balance of 5, as the package wrote it before it saved ids.
pub const withdrawal_before_ids_json = `{"start":{"ann":5},"entries":[{"job":{"withdraw":["ann",2]},"outcome":{"status":"committed","reads":[{"key":"ann","value":5}],"writes":[{"key":"ann","value":3}],"actions":[{"pay_out":2}]},"issued":[{"pay_out":2}]}]}`

// `eventful_history` of saving.tests, from before ids too.
pub const eventful_entries_before_ids_json: List<Text> = [
  `{"job":{"set":["rate",2]},"outcome":{"status":"committed","reads":[],"writes":[{"key":"rate","value":2}],"actions":[]},"issued":[]}`,
  `{"job":{"set":["rate",9]},"outcome":{"status":"struck","reads":[],"writes":[],"actions":[]},"issued":[]}`,
  `{"job":{"sell":["ann",10]},"outcome":{"status":"committed","reads":[{"key":"rate","value":2},{"key":"ann"}],"writes":[{"key":"ann","value":20}],"actions":[{"charge":20},"thank"]},"issued":[{"charge":90},"thank"]}`,
  `{"job":{"withdraw":["ann",50]},"outcome":{"status":{"refused":"too little"},"reads":[{"key":"ann","value":20}],"writes":[],"actions":[]},"issued":[{"pay_out":50}]}`,
  `{"job":{"close":"rate"},"outcome":{"status":"committed","reads":[],"writes":[{"key":"rate"}],"actions":[]},"issued":[]}`,
]

pub const eventful_history_before_ids_hex: List<Text> = [
  "82f461abed60a5030881c38f08f2843113a4cd8cd7d1f3a102949179a0024472617465c0b66d606060c224c144",
  "7261746502843113a4cd8cd7d1f360c02f5f606060c224c1447261746509843113a4cd8cd7d1f3a102949179a0",
  "1443616e6ec0b66da202949179a0024472617465e043616e6e62c1bbe314c0ba9362c1bbe3185ac0ba93c25ec7",
  "43616e6e0a843113a4cd8cd7d1f360c14fb14a746f6f206c6974746c65a102949179a01443616e6e6061c1e78f",
  "1832c2399c43616e6e1832843113a4cd8cd7d1f3a102949179a0e04472617465c0b66d606060c1e81c44726174",
  "65",
]

// The entries of `three_sales`, as the package wrote them before it saved ids.
pub const entries_before_ids_json: List<Text> = [
  `{"job":{"load_rate":20},"outcome":{"status":"committed","reads":[],"writes":[{"key":"rate","value":20}],"actions":[]},"issued":[]}`,
  `{"job":{"sell":["A",5]},"outcome":{"status":"committed","reads":[{"key":"rate","value":20}],"writes":[{"key":"A","value":100}],"actions":["charge A 100"]},"issued":["charge A 100"]}`,
  `{"job":{"sell":["B",6]},"outcome":{"status":"committed","reads":[{"key":"rate","value":20}],"writes":[{"key":"B","value":120}],"actions":["charge B 120"]},"issued":["charge B 120"]}`,
  `{"job":{"sell":["C",7]},"outcome":{"status":"committed","reads":[{"key":"rate","value":20}],"writes":[{"key":"C","value":140}],"actions":["charge C 140"]},"issued":["charge C 140"]}`,
]

pub const entries_before_ids_hex: List<Text> = [
  "830881c38f08f2843113a4cd8cd7d1f3a102949179a0144472617465c0b66d606060c1f8c214",
  "830881c38f08f2843113a4cd8cd7d1f3a102949179a018644141c0b66da102949179a0144472617465614c636861726765204120313030614c636861726765204120313030c25ec7414105",
  "830881c38f08f2843113a4cd8cd7d1f3a102949179a018784142c0b66da102949179a0144472617465614c636861726765204220313230614c636861726765204220313230c25ec7414206",
  "830881c38f08f2843113a4cd8cd7d1f3a102949179a0188c4143c0b66da102949179a0144472617465614c636861726765204320313430614c636861726765204320313430c25ec7414307",
]

// `repriced_sales` with job 2 struck out, as the package wrote it before it had settlements.
pub const history_before_settlements_json: List<Text> = [
  `{"start":{},"entries":[`,
  `{"id":0,"job":{"load_rate":2},"outcome":{"status":"committed","reads":[],"writes":[{"key":"rate","value":2}],"actions":[]},"issued":[]},`,
  `{"id":1,"job":{"sell":["A",5]},"outcome":{"status":"committed","reads":[{"key":"rate","value":2}],"writes":[{"key":"A","value":10}],"actions":["charge A 10"]},"issued":["charge A 100"]},`,
  `{"id":2,"job":{"sell":["B",6]},"outcome":{"status":"struck","reads":[],"writes":[],"actions":[]},"issued":["charge B 120"]},`,
  `{"id":3,"job":{"sell":["C",7]},"outcome":{"status":"committed","reads":[{"key":"rate","value":2}],"writes":[{"key":"C","value":14}],"actions":["charge C 14"]},"issued":["charge C 140"]}`,
  `]}`,
]

pub const history_before_settlements_hex: List<Text> = [
  "82f461abed60a404d85d0881c38f08f200843113a4cd8cd7d1f3a102949179a0024472617465c0b66d606060c1",
  "f8c20201843113a4cd8cd7d1f3a102949179a00a4141c0b66da102949179a0024472617465614b636861726765",
  "2041203130614c636861726765204120313030c25ec741410502843113a4cd8cd7d1f360c02f5f6060614c6368",
  "61726765204220313230c25ec741420603843113a4cd8cd7d1f3a102949179a00e4143c0b66da102949179a002",
  "4472617465614b6368617267652043203134614c636861726765204320313430c25ec7414307",
]

// The report of striking job 3, as the package wrote it before it could take one back.
pub const report_before_taking_back_json: List<Text> = [
  `{"corrections":[{"key":"C","before":14}],"notices":[{"id":3,"issued":["charge C 140"],"due_before":["charge C 14"],"due_now":[]}],`,
  `"revisions":[[3,{"cause":"struck",`,
  `"before":{"id":3,"job":{"sell":["C",7]},"outcome":{"status":"committed","reads":[{"key":"rate","value":2}],"writes":[{"key":"C","value":14}],"actions":["charge C 14"]},"issued":["charge C 140"],`,
  `"ledger":{"settlements":[{"id":3,"reference":"w1","resolution":{"waived":{"undo":"charge C 140"}}}],"before_notice":0}},`,
  `"after":{"id":3,"job":{"sell":["C",7]},"outcome":{"status":"struck","reads":[],"writes":[],"actions":[]},"issued":["charge C 140"],`,
  `"ledger":{"settlements":[{"id":3,"reference":"w1","resolution":{"waived":{"undo":"charge C 140"}}}],"before_notice":1}}}]]}`,
]

pub const report_before_taking_back_hex: List<Text> = [
  "8342522add49dea104d85db176b976c38f0360614b6368617267652043203134614c6368617267652043203134",
  "30a103a76679a07bc7e041430e6203838e1aa7667bc7c02f5f85d85d0881c38f08f2f0f203843113a4cd8cd7d1",
  "f360c02f5f6060614c636861726765204320313430c25ec7414307822f77d4dba103ae41d85d1ba9c17fa8c17f",
  "0f4c636861726765204320313430034277310185d85d0881c38f08f2f0f203843113a4cd8cd7d1f3a102949179",
  "a00e4143c0b66da102949179a0024472617465614b6368617267652043203134614c6368617267652043203134",
  "30c25ec7414307822f77d4dba103ae41d85d1ba9c17fa8c17f0f4c6368617267652043203134300342773100",
]
