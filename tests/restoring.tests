// Entries that are saved one by one can be lost, doubled or put out of order.

import json
import repair { Entry, History }
import ./exchange { Trade, three_sales }

test "entries that are lost, doubled or out of order are rejected" {
  lines = three_sales().entries.map(entry => json.encode(entry))
  ids = each<List<Int>>([0, 2, 3], [0, 1, 1, 2, 3], [0, 2, 1, 3])
  expect History.restore(Map(), ids.map(id => json.decode_saved<Entry<Trade>>(lines[id]))) fails _
}
