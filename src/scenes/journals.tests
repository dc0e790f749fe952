// Journals that this version and earlier ones wrote. In the first two, requests took no account of
// refused movements.

// C is topped up with the untested U, and 50000 g of it are cleared. In the last two lines, U fails
// and huila acknowledges the hold on U.
pub const topped_up: List<Text> = [
  `d72671de {"entries":[{"report":{"lab":["cenicafe",{"type":"passed","id":"t1","lot":"C","retest_of":[]}]}}]}`,
  `af4fefa4 {"entries":[{"report":{"warehouse":["huila",{"type":"purchase","id":"1","lot":"C","grams":70000}]}}]}`,
  `0d8f8458 {"entries":[{"report":{"warehouse":["huila",{"type":"purchase","id":"2","lot":"U","grams":30000}]}}]}`,
  `17ac0402 {"entries":[{"report":{"warehouse":["huila",{"type":"blend","id":"3","from":[{"lot":"U","grams":30000}],"into":{"lot":"C","grams":30000},"loss":0}]}}]}`,
  `833db25d {"entries":[{"sent":[{"role":"warehouse","name":"huila"},[1]]}]}`,
  `63d6a418 {"entries":[{"report":{"warehouse":["huila",{"type":"ship","id":"4","lot":"C","grams":50000}]}}]}`,
  `05a9c0f3 {"entries":[{"sent":[{"role":"warehouse","name":"huila"},[2]]}]}`,
  `95df5c2c {"entries":[{"report":{"lab":["cenicafe",{"type":"failed","id":"t2","lot":"U"}]}}]}`,
  `3eefa8f0 {"entries":[{"report":{"warehouse":["huila",{"type":"ack","id":"5","notice":3}]}}]}`,
]

// C is topped up with the unreported X, and 60000 g of it are cleared. That leaves too little for
// the first of two splits.
pub const overdrawn: List<Text> = [
  `d72671de {"entries":[{"report":{"lab":["cenicafe",{"type":"passed","id":"t1","lot":"C","retest_of":[]}]}}]}`,
  `af4fefa4 {"entries":[{"report":{"warehouse":["huila",{"type":"purchase","id":"1","lot":"C","grams":70000}]}}]}`,
  `cc40d2c9 {"entries":[{"report":{"warehouse":["huila",{"type":"blend","id":"2","from":[{"lot":"C","grams":70000},{"lot":"X","grams":30000}],"into":{"lot":"C","grams":100000},"loss":0}]}}]}`,
  `833db25d {"entries":[{"sent":[{"role":"warehouse","name":"huila"},[1]]}]}`,
  `42a1d08c {"entries":[{"report":{"warehouse":["huila",{"type":"ship","id":"3","lot":"C","grams":60000}]}}]}`,
  `05a9c0f3 {"entries":[{"sent":[{"role":"warehouse","name":"huila"},[2]]}]}`,
  `639fcb94 {"entries":[{"report":{"warehouse":["huila",{"type":"split","id":"4","from":{"lot":"C","grams":20000},"into":[{"lot":"S","grams":20000}],"loss":0}]}}]}`,
  `cef51356 {"entries":[{"sent":[{"role":"warehouse","name":"huila"},[3]]}]}`,
  `f78f6aab {"entries":[{"report":{"warehouse":["huila",{"type":"split","id":"5","from":{"lot":"C","grams":10000},"into":[{"lot":"T","grams":9500}],"loss":500}]}}]}`,
]

// The used-up S is refilled from U and sent to the port, which gets no hold when U fails. The
// port's notice 1 is then a denial.
pub const refilled: List<Text> = [
  `bbc99bea {"entries":[{"tracing":"booked_and_refused"}]}`,
  `2bad956b {"entries":[{"report":{"warehouse":["huila",{"type":"purchase","id":"1","lot":"S","grams":5}]}},{"report":{"warehouse":["huila",{"type":"split","id":"2","from":{"lot":"S","grams":5},"into":[{"lot":"T","grams":5}],"loss":0}]}},{"report":{"warehouse":["huila",{"type":"purchase","id":"3","lot":"U","grams":5}]}},{"report":{"warehouse":["huila",{"type":"split","id":"4","from":{"lot":"U","grams":5},"into":[{"lot":"S","grams":5,"to":"port"}],"loss":0}]}}]}`,
  `833db25d {"entries":[{"sent":[{"role":"warehouse","name":"huila"},[1]]}]}`,
  `15b8926f {"entries":[{"report":{"lab":["lab",{"type":"failed","id":"1","lot":"U"}]}}]}`,
  `f711744d {"entries":[{"report":{"warehouse":["port",{"type":"ship","id":"1","lot":"X","grams":1}]}}]}`,
  `587ebf95 {"entries":[{"sent":[{"role":"warehouse","name":"port"},[1]]}]}`,
]

pub const mistyped_blend = `{"type":"blend","id":"3","from":[{"lot":"U","grams":29999.5}],"into":{"lot":"C","grams":29999.5},"loss":0}`

// That blend is only refused, and 10000 g of C are cleared. The last line corrects it.
pub const mistyped: List<Text> = [
  `d6c062af {"entries":[{"tracing":"booked_and_refused"},"heed_refills"]}`,
  `d72671de {"entries":[{"report":{"lab":["cenicafe",{"type":"passed","id":"t1","lot":"C","retest_of":[]}]}}]}`,
  `1afb8123 {"entries":[{"report":{"warehouse":["huila",{"type":"purchase","id":"1","lot":"C","grams":70000}]}},{"report":{"warehouse":["huila",{"type":"purchase","id":"2","lot":"U","grams":30000}]}}]}`,
  `8ccf88ac {"entries":[{"report":{"unreadable":[{"role":"warehouse","name":"huila"},{"line":"{\"type\":\"blend\",\"id\":\"3\",\"from\":[{\"lot\":\"U\",\"grams\":29999.5}],\"into\":{\"lot\":\"C\",\"grams\":29999.5},\"loss\":0}","why":"\"from[0].grams\": must be a whole number"}]}}]}`,
  `833db25d {"entries":[{"sent":[{"role":"warehouse","name":"huila"},[1]]}]}`,
  `d30fd79a {"entries":[{"report":{"warehouse":["huila",{"type":"ship","id":"4","lot":"C","grams":10000}]}}]}`,
  `05a9c0f3 {"entries":[{"sent":[{"role":"warehouse","name":"huila"},[2]]}]}`,
  `af391697 {"entries":[{"report":{"warehouse":["huila",{"type":"blend","id":"3","from":[{"lot":"U","grams":30000}],"into":{"lot":"D","grams":30000},"loss":0}]}}]}`,
]

// Cauca's purchase as S is refused, and it's cleared to ship S. In the last line, S fails.
pub const bought_twice: List<Text> = [
  `d6c062af {"entries":[{"tracing":"booked_and_refused"},"heed_refills"]}`,
  `d654f792 {"entries":[{"report":{"lab":["cenicafe",{"type":"passed","id":"t1","lot":"S","retest_of":[]}]}}]}`,
  `06b8a5e5 {"entries":[{"report":{"warehouse":["huila",{"type":"purchase","id":"1","lot":"S","grams":70000}]}}]}`,
  `69263bcf {"entries":[{"report":{"warehouse":["cauca",{"type":"purchase","id":"1","lot":"S","grams":50000}]}}]}`,
  `7efe2784 {"entries":[{"sent":[{"role":"warehouse","name":"cauca"},[1]]}]}`,
  `89e458a7 {"entries":[{"report":{"warehouse":["cauca",{"type":"ship","id":"2","lot":"S","grams":50000}]}}]}`,
  `f86a552a {"entries":[{"sent":[{"role":"warehouse","name":"cauca"},[2]]}]}`,
  `53b055ab {"entries":[{"report":{"lab":["cenicafe",{"type":"failed","id":"t2","lot":"S"}]}}]}`,
]

// Purchases are refused under the names of a lot on the books, and of a parked blend's.
pub const names_taken: List<Text> = [
  `d6c062af {"entries":[{"tracing":"booked_and_refused"},"heed_refills"]}`,
  `d72671de {"entries":[{"report":{"lab":["cenicafe",{"type":"passed","id":"t1","lot":"C","retest_of":[]}]}}]}`,
  `1afb8123 {"entries":[{"report":{"warehouse":["huila",{"type":"purchase","id":"1","lot":"C","grams":70000}]}},{"report":{"warehouse":["huila",{"type":"purchase","id":"2","lot":"U","grams":30000}]}}]}`,
  `2c32509b {"entries":[{"report":{"warehouse":["huila",{"type":"blend","id":"3","from":[{"lot":"X","grams":500}],"into":{"lot":"D","grams":500},"loss":0}]}}]}`,
  `4c5bdbf0 {"entries":[{"report":{"warehouse":["huila",{"type":"purchase","id":"9","lot":"C","grams":70000}]}}]}`,
  `833db25d {"entries":[{"sent":[{"role":"warehouse","name":"huila"},[1]]}]}`,
  `8d78fafd {"entries":[{"report":{"warehouse":["cauca",{"type":"purchase","id":"1","lot":"D","grams":500}]}}]}`,
  `7efe2784 {"entries":[{"sent":[{"role":"warehouse","name":"cauca"},[1]]}]}`,
  `95df5c2c {"entries":[{"report":{"lab":["cenicafe",{"type":"failed","id":"t2","lot":"U"}]}}]}`,
]

// C is topped up by a mistyped blend, and is cleared after U has failed.
pub const mistyped_and_failed: List<Text> = [
  `d6c062af {"entries":[{"tracing":"booked_and_refused"},"heed_refills"]}`,
  `d72671de {"entries":[{"report":{"lab":["cenicafe",{"type":"passed","id":"t1","lot":"C","retest_of":[]}]}}]}`,
  `1afb8123 {"entries":[{"report":{"warehouse":["huila",{"type":"purchase","id":"1","lot":"C","grams":70000}]}},{"report":{"warehouse":["huila",{"type":"purchase","id":"2","lot":"U","grams":30000}]}}]}`,
  `1e45be9e {"entries":[{"report":{"unreadable":[{"role":"warehouse","name":"huila"},{"line":"{\"type\": \"blend\", \"id\": \"3\", \"from\": [{\"lot\": \"U\", \"grams\": 29999.5}], \"into\": {\"lot\": \"C\", \"grams\": 29999.5}, \"loss\": 0}","why":"\"from[0].grams\": must be a whole number"}]}}]}`,
  `833db25d {"entries":[{"sent":[{"role":"warehouse","name":"huila"},[1]]}]}`,
  `95df5c2c {"entries":[{"report":{"lab":["cenicafe",{"type":"failed","id":"t2","lot":"U"}]}}]}`,
  `63d6a418 {"entries":[{"report":{"warehouse":["huila",{"type":"ship","id":"4","lot":"C","grams":50000}]}}]}`,
  `cef51356 {"entries":[{"sent":[{"role":"warehouse","name":"huila"},[3]]}]}`,
]

// Cauca's purchase as C is refused, and so are two lines of types that weren't known then.
pub const withdrawn_early: List<Text> = [
  `d6c062af {"entries":[{"tracing":"booked_and_refused"},"heed_refills"]}`,
  `d72671de {"entries":[{"report":{"lab":["cenicafe",{"type":"passed","id":"t1","lot":"C","retest_of":[]}]}}]}`,
  `1afb8123 {"entries":[{"report":{"warehouse":["huila",{"type":"purchase","id":"1","lot":"C","grams":70000}]}},{"report":{"warehouse":["huila",{"type":"purchase","id":"2","lot":"U","grams":30000}]}}]}`,
  `c0d1718e {"entries":[{"report":{"warehouse":["cauca",{"type":"purchase","id":"1","lot":"C","grams":50000}]}}]}`,
  `7efe2784 {"entries":[{"sent":[{"role":"warehouse","name":"cauca"},[1]]}]}`,
  `46413cc3 {"entries":[{"report":{"unreadable":[{"role":"warehouse","name":"cauca"},{"line":"{\"type\":\"withdraw\",\"id\":\"2\",\"purchase\":\"1\"}","why":"\"type\": must be purchase, split, blend, ship or ack"}]}},{"report":{"unreadable":[{"role":"warehouse","name":"cauca"},{"line":"{\"type\":\"roast\",\"id\":\"3\"}","why":"\"type\": must be purchase, split, blend, ship or ack"}]}}]}`,
  `ad3237ef {"entries":[{"sent":[{"role":"warehouse","name":"cauca"},[2,3]]}]}`,
]

pub const failure_with_no_id = `{"type":"failed","lot":"C"}`

// C is cleared after that failure.
pub const failed_with_no_id: List<Text> = [
  `d6c062af {"entries":[{"tracing":"booked_and_refused"},"heed_refills"]}`,
  `d72671de {"entries":[{"report":{"lab":["cenicafe",{"type":"passed","id":"t1","lot":"C","retest_of":[]}]}}]}`,
  `1afb8123 {"entries":[{"report":{"warehouse":["huila",{"type":"purchase","id":"1","lot":"C","grams":70000}]}},{"report":{"warehouse":["huila",{"type":"purchase","id":"2","lot":"U","grams":30000}]}}]}`,
  `f41477f4 {"entries":[{"report":{"unreadable":[{"role":"lab","name":"cenicafe"},{"line":"{\"type\":\"failed\",\"lot\":\"C\"}","why":"\"id\": is needed"}]}}]}`,
  `bb1ebbdd {"entries":[{"sent":[{"role":"lab","name":"cenicafe"},[1]]}]}`,
  `63d6a418 {"entries":[{"report":{"warehouse":["huila",{"type":"ship","id":"4","lot":"C","grams":50000}]}}]}`,
  `833db25d {"entries":[{"sent":[{"role":"warehouse","name":"huila"},[1]]}]}`,
]

// A and B are blended into K, which is split into S1, S2 and S3. A and Z are blended into M, and
// all of S3 is cleared.
pub const sacks: List<Text> = [
  `d8190ceb {"entries":[{"tracing":"all_reports"},"heed_refills"]}`,
  `3ab0a237 {"entries":[{"report":{"lab":["cenicafe",{"type":"passed","id":"t1","lot":"A","retest_of":[]}]}}]}`,
  `17422a1f {"entries":[{"report":{"lab":["cenicafe",{"type":"passed","id":"t2","lot":"B","retest_of":[]}]}}]}`,
  `207b7f86 {"entries":[{"report":{"lab":["cenicafe",{"type":"passed","id":"t3","lot":"Z","retest_of":[]}]}}]}`,
  `4091f9e4 {"entries":[{"report":{"warehouse":["huila",{"type":"purchase","id":"1","lot":"A","grams":60000}]}}]}`,
  `e89ae5da {"entries":[{"report":{"warehouse":["huila",{"type":"purchase","id":"2","lot":"B","grams":40000}]}}]}`,
  `78a32073 {"entries":[{"report":{"warehouse":["huila",{"type":"purchase","id":"3","lot":"Z","grams":10000}]}}]}`,
  `f84da135 {"entries":[{"report":{"warehouse":["huila",{"type":"blend","id":"4","from":[{"lot":"A","grams":50000},{"lot":"B","grams":40000}],"into":{"lot":"K","grams":90000},"loss":0}]}}]}`,
  `0192e553 {"entries":[{"report":{"warehouse":["huila",{"type":"split","id":"5","from":{"lot":"K","grams":90000},"into":[{"lot":"S1","grams":30000},{"lot":"S2","grams":30000,"to":"port"},{"lot":"S3","grams":30000}],"loss":0}]}}]}`,
  `e8f9baf3 {"entries":[{"report":{"warehouse":["huila",{"type":"blend","id":"6","from":[{"lot":"A","grams":5000},{"lot":"Z","grams":5000}],"into":{"lot":"M","grams":10000},"loss":0}]}}]}`,
  `c319c272 {"entries":[{"report":{"warehouse":["huila",{"type":"ship","id":"7","lot":"S3","grams":30000}]}}]}`,
  `833db25d {"entries":[{"sent":[{"role":"warehouse","name":"huila"},[1]]}]}`,
]

// After those, two recalls and a line of another type are refused. The first counts as a failure.
pub const recalled_early: List<Text> = sacks + [
  `35834367 {"entries":[{"report":{"lab":["cenicafe",{"type":"failed","id":"t9","lot":"S1"}]}},{"report":{"unreadable":[{"role":"lab","name":"cenicafe"},{"line":"{\"type\":\"recall\",\"id\":\"t9\",\"lot\":\"S1\"}","why":"\"type\": must be passed or failed"}]}},{"report":{"unreadable":[{"role":"lab","name":"cenicafe"},{"line":"{\"type\":\"recall\",\"lot\":\"Z\"}","why":"\"type\": must be passed or failed"}]}},{"report":{"unreadable":[{"role":"lab","name":"cenicafe"},{"line":"{\"type\":\"pending\",\"lot\":\"A\"}","why":"\"type\": must be passed or failed"}]}}]}`,
  `68e23e3a {"entries":[{"sent":[{"role":"lab","name":"cenicafe"},[1,2,3]]}]}`,
]

// Or S1 fails, and a pass of K names that test.
pub const failed_sack: List<Text> = sacks + [
  `5b1b54f3 {"entries":[{"report":{"lab":["cenicafe",{"type":"failed","id":"t9","lot":"S1"}]}}]}`,
  `7ac2a241 {"entries":[{"report":{"lab":["cenicafe",{"type":"passed","id":"t10","lot":"K","retest_of":["cenicafe/t9"]}]}}]}`,
]

// Or U goes into K by a mistyped blend, and S1 by a refused one. A blend of V and S2 and a split of
// U are parked, and U fails.
pub const tangled_sacks: List<Text> = sacks + [
  `f7db9bcd {"entries":[{"report":{"warehouse":["huila",{"type":"blend","id":"8","from":[{"lot":"V","grams":500},{"lot":"S2","grams":500}],"into":{"lot":"W","grams":1000},"loss":0}]}}]}`,
  `66167a36 {"entries":[{"report":{"unreadable":[{"role":"warehouse","name":"huila"},{"line":"{\"type\": \"blend\", \"id\": \"9\", \"from\": [{\"lot\": \"U\", \"grams\": 99.5}], \"into\": {\"lot\": \"K\", \"grams\": 100}, \"loss\": 0}","why":"\"from[0].grams\": must be a whole number"}]}},{"report":{"mistyped":["huila",{"id":"9","mixing":{"from":[{"lot":"U"}],"into":[{"lot":"K"}]},"line":"{\"type\": \"blend\", \"id\": \"9\", \"from\": [{\"lot\": \"U\", \"grams\": 99.5}], \"into\": {\"lot\": \"K\", \"grams\": 100}, \"loss\": 0}"}]}}]}`,
  `05a9c0f3 {"entries":[{"sent":[{"role":"warehouse","name":"huila"},[2]]}]}`,
  `e692fa51 {"entries":[{"report":{"warehouse":["huila",{"type":"split","id":"10","from":{"lot":"U","grams":70},"into":[{"lot":"a","grams":35},{"lot":"S10","grams":35}],"loss":0}]}}]}`,
  `22a8fc98 {"entries":[{"report":{"warehouse":["huila",{"type":"blend","id":"11","from":[{"lot":"S1","grams":10}],"into":{"lot":"K","grams":10},"loss":0}]}}]}`,
  `cef51356 {"entries":[{"sent":[{"role":"warehouse","name":"huila"},[3]]}]}`,
  `68082f42 {"entries":[{"report":{"lab":["cenicafe",{"type":"failed","id":"t9","lot":"U"}]}}]}`,
]

pub const early_return = `{"type":"return","id":"5","request":"3","grams":20000}`

// A is split into S1 and S2. All of S1 and 10000 g of S2 are cleared, and that return is refused.
// In the last line, A fails.
pub const returned_early: List<Text> = [
  `d8190ceb {"entries":[{"tracing":"all_reports"},"heed_refills"]}`,
  `3ab0a237 {"entries":[{"report":{"lab":["cenicafe",{"type":"passed","id":"t1","lot":"A","retest_of":[]}]}}]}`,
  `0fcb5750 {"entries":[{"report":{"warehouse":["huila",{"type":"purchase","id":"1","lot":"A","grams":100000}]}},{"report":{"warehouse":["huila",{"type":"split","id":"2","from":{"lot":"A","grams":100000},"into":[{"lot":"S1","grams":60000},{"lot":"S2","grams":40000}],"loss":0}]}}]}`,
  `179aaa10 {"entries":[{"report":{"warehouse":["huila",{"type":"ship","id":"3","lot":"S1","grams":60000}]}},{"report":{"warehouse":["huila",{"type":"ship","id":"4","lot":"S2","grams":10000}]}}]}`,
  `387e07f7 {"entries":[{"sent":[{"role":"warehouse","name":"huila"},[1,2]]}]}`,
  `f576fc33 {"entries":[{"report":{"unreadable":[{"role":"warehouse","name":"huila"},{"line":"{\"type\":\"return\",\"id\":\"5\",\"request\":\"3\",\"grams\":20000}","why":"\"type\": must be purchase, split, blend, ship, ack or withdraw"}]}}]}`,
  `cef51356 {"entries":[{"sent":[{"role":"warehouse","name":"huila"},[3]]}]}`,
  `90f91093 {"entries":[{"report":{"lab":["cenicafe",{"type":"failed","id":"t9","lot":"A"}]}}]}`,
]

// A is split into S1 and S2. All of S1 is cleared on request 3, and 10000 g of S2 on request 4.
const shipped: List<Text> = [
  `d8190ceb {"entries":[{"tracing":"all_reports"},"heed_refills"]}`,
  `3ab0a237 {"entries":[{"report":{"lab":["cenicafe",{"type":"passed","id":"t1","lot":"A","retest_of":[]}]}}]}`,
  `0fcb5750 {"entries":[{"report":{"warehouse":["huila",{"type":"purchase","id":"1","lot":"A","grams":100000}]}},{"report":{"warehouse":["huila",{"type":"split","id":"2","from":{"lot":"A","grams":100000},"into":[{"lot":"S1","grams":60000},{"lot":"S2","grams":40000}],"loss":0}]}}]}`,
  `179aaa10 {"entries":[{"report":{"warehouse":["huila",{"type":"ship","id":"3","lot":"S1","grams":60000}]}},{"report":{"warehouse":["huila",{"type":"ship","id":"4","lot":"S2","grams":10000}]}}]}`,
  `387e07f7 {"entries":[{"sent":[{"role":"warehouse","name":"huila"},[1,2]]}]}`,
]

pub const nested_failure = `{"type":"failed","id":"t9","lot":"A","result":{"ota":12}}`

// That failure, with a comma after it, is only refused, and 20000 g more of S2 are cleared.
pub const missed_failure: List<Text> = shipped + [
  `c411192a {"entries":[{"report":{"unreadable":[{"role":"lab","name":"cenicafe"},{"line":"{\"type\":\"failed\",\"id\":\"t9\",\"lot\":\"A\",\"result\":{\"ota\":12}},","why":"must be JSON, but has a syntax error at byte 57"}]}}]}`,
  `bb1ebbdd {"entries":[{"sent":[{"role":"lab","name":"cenicafe"},[1]]}]}`,
  `785a5894 {"entries":[{"report":{"warehouse":["huila",{"type":"ship","id":"5","lot":"S2","grams":20000}]}}]}`,
  `cef51356 {"entries":[{"sent":[{"role":"warehouse","name":"huila"},[3]]}]}`,
]

// Or a return is booked, and its line is refused once a second has run into it. That's sent again.
pub const joined_returns: List<Text> = shipped + [
  `d712f0c4 {"entries":[{"report":{"warehouse":["huila",{"type":"return","id":"8","request":"3","grams":20000}]}}]}`,
  `439a2c87 {"entries":[{"report":{"unreadable":[{"role":"warehouse","name":"huila"},{"line":"{\"type\":\"return\",\"id\":\"8\",\"request\":\"3\",\"grams\":20000}{\"type\":\"return\",\"id\":\"9\",\"request\":\"3\",\"grams\":5000}","why":"must be JSON, but has a syntax error at byte 54"}]}}]}`,
  `cef51356 {"entries":[{"sent":[{"role":"warehouse","name":"huila"},[3]]}]}`,
  `8a7bec59 {"entries":[{"report":{"warehouse":["huila",{"type":"return","id":"11","request":"3","grams":5000}]}}]}`,
]

// Or a return of request 3 overtakes a second request 3, and so goes into S1.
pub const overtaking_return: List<Text> = shipped + [
  `169c2f04 {"entries":[{"report":{"warehouse":["huila",{"type":"return","id":"8","request":"3","grams":30000}]}}]}`,
  `0ffbe57e {"entries":[{"report":{"warehouse":["huila",{"type":"ship","id":"3","lot":"S2","grams":30000}]}}]}`,
  `cef51356 {"entries":[{"sent":[{"role":"warehouse","name":"huila"},[3]]}]}`,
]

// Sacks of a blend of A and B are shipped, and some of S3 comes back. S1 is recalled, B fails and
// S2 is vouched for. A blend of S1 into S3 is then refused.
pub const recalled_and_failed: List<Text> = [
  `d8190ceb {"entries":[{"tracing":"all_reports"},"heed_refills"]}`,
  `3ab0a237 {"entries":[{"report":{"lab":["cenicafe",{"type":"passed","id":"t1","lot":"A","retest_of":[]}]}}]}`,
  `17422a1f {"entries":[{"report":{"lab":["cenicafe",{"type":"passed","id":"t2","lot":"B","retest_of":[]}]}}]}`,
  `4091f9e4 {"entries":[{"report":{"warehouse":["huila",{"type":"purchase","id":"1","lot":"A","grams":60000}]}}]}`,
  `e89ae5da {"entries":[{"report":{"warehouse":["huila",{"type":"purchase","id":"2","lot":"B","grams":40000}]}}]}`,
  `af979efd {"entries":[{"report":{"warehouse":["huila",{"type":"blend","id":"3","from":[{"lot":"A","grams":50000},{"lot":"B","grams":40000}],"into":{"lot":"K","grams":90000},"loss":0}]}}]}`,
  `91b430e2 {"entries":[{"report":{"warehouse":["huila",{"type":"split","id":"4","from":{"lot":"K","grams":90000},"into":[{"lot":"S1","grams":30000},{"lot":"S2","grams":30000,"to":"port"},{"lot":"S3","grams":30000}],"loss":0}]}}]}`,
  `aefce394 {"entries":[{"report":{"warehouse":["huila",{"type":"ship","id":"5","lot":"S3","grams":30000}]}}]}`,
  `833db25d {"entries":[{"sent":[{"role":"warehouse","name":"huila"},[1]]}]}`,
  `b5b49745 {"entries":[{"report":{"warehouse":["huila",{"type":"ship","id":"6","lot":"A","grams":4000}]}}]}`,
  `05a9c0f3 {"entries":[{"sent":[{"role":"warehouse","name":"huila"},[2]]}]}`,
  `10115e02 {"entries":[{"report":{"warehouse":["huila",{"type":"return","id":"7","request":"5","grams":10000}]}}]}`,
  `f475a16a {"entries":[{"report":{"warehouse":["port",{"type":"ship","id":"1","lot":"S2","grams":30000}]}}]}`,
  `587ebf95 {"entries":[{"sent":[{"role":"warehouse","name":"port"},[1]]}]}`,
  `043246b3 {"entries":[{"report":{"lab":["cenicafe",{"type":"recall","id":"t9","lot":"S1"}]}}]}`,
  `264175e1 {"entries":[{"report":{"lab":["cenicafe",{"type":"failed","id":"t10","lot":"B"}]}}]}`,
  `92872653 {"entries":[{"report":{"lab":["cenicafe",{"type":"passed","id":"t11","lot":"S2","retest_of":["cenicafe/t9"]}]}}]}`,
  `ed60fa20 {"entries":[{"report":{"warehouse":["huila",{"type":"blend","id":"8","from":[{"lot":"S1","grams":1000}],"into":{"lot":"S3","grams":1000},"loss":0}]}}]}`,
  `a432e395 {"entries":[{"sent":[{"role":"warehouse","name":"huila"},[8]]}]}`,
]

// Cauca buys twice under the name C, and withdraws the first. C has a failure with no id, which is
// retested, and X has a recall with no id.
pub const slips: List<Text> = [
  `d8190ceb {"entries":[{"tracing":"all_reports"},"heed_refills"]}`,
  `d72671de {"entries":[{"report":{"lab":["cenicafe",{"type":"passed","id":"t1","lot":"C","retest_of":[]}]}}]}`,
  `af4fefa4 {"entries":[{"report":{"warehouse":["huila",{"type":"purchase","id":"1","lot":"C","grams":70000}]}}]}`,
  `18a8cec6 {"entries":[{"report":{"warehouse":["cauca",{"type":"purchase","id":"1","lot":"C","grams":5000}]}}]}`,
  `7efe2784 {"entries":[{"sent":[{"role":"warehouse","name":"cauca"},[1]]}]}`,
  `e0b74cb6 {"entries":[{"report":{"warehouse":["cauca",{"type":"purchase","id":"2","lot":"C","grams":6000}]}}]}`,
  `f86a552a {"entries":[{"sent":[{"role":"warehouse","name":"cauca"},[2]]}]}`,
  `bf8ad6af {"entries":[{"report":{"warehouse":["cauca",{"type":"withdraw","id":"3","purchase":"1"}]}}]}`,
  `cb97d36a {"entries":[{"report":{"unnamed":["cenicafe",{"lot":"C","fingerprint":"bbb03345cce61ff6a142990f765c84caa02949d44e9ff860f7cc6bbfafcfca14","is_recall":false}]}},{"report":{"unreadable":[{"role":"lab","name":"cenicafe"},{"line":"{\"type\":\"failed\",\"lot\":\"C\"}","why":"\"id\": is needed"}]}}]}`,
  `bb1ebbdd {"entries":[{"sent":[{"role":"lab","name":"cenicafe"},[1]]}]}`,
  `3a393d37 {"entries":[{"report":{"lab":["cenicafe",{"type":"passed","id":"t2","lot":"C","retest_of":["cenicafe/?1"]}]}}]}`,
  `166e3ebf {"entries":[{"report":{"unnamed":["cenicafe",{"lot":"X","fingerprint":"a9e7a73c22204d52a3703dbb4ca0d68c31d12ec69da169d37a1bae3f58b74a14","is_recall":true}]}},{"report":{"unreadable":[{"role":"lab","name":"cenicafe"},{"line":"{\"type\":\"recall\",\"lot\":\"X\"}","why":"\"id\": is needed"}]}}]}`,
  `3d8ac973 {"entries":[{"sent":[{"role":"lab","name":"cenicafe"},[2]]}]}`,
  `d2a6280f {"entries":[{"report":{"warehouse":["huila",{"type":"ack","id":"2","notice":2}]}}]}`,
]

// Each version has written a part of this, and has answered a request by its own rules.
pub const upgraded_three_times: List<Text> = [
  `d72671de {"entries":[{"report":{"lab":["cenicafe",{"type":"passed","id":"t1","lot":"C","retest_of":[]}]}}]}`,
  `8d434687 {"entries":[{"report":{"lab":["cenicafe",{"type":"passed","id":"t2","lot":"S","retest_of":[]}]}}]}`,
  `3b5f7557 {"entries":[{"report":{"warehouse":["huila",{"type":"purchase","id":"1","lot":"C","grams":1000}]}}]}`,
  `d3b72f76 {"entries":[{"report":{"warehouse":["huila",{"type":"blend","id":"2","from":[{"lot":"X","grams":5}],"into":{"lot":"C","grams":5},"loss":0}]}}]}`,
  `5a57c5ef {"entries":[{"report":{"warehouse":["huila",{"type":"ship","id":"3","lot":"C","grams":100}]}}]}`,
  `bbc99bea {"entries":[{"tracing":"booked_and_refused"}]}`,
  `5d461719 {"entries":[{"report":{"warehouse":["huila",{"type":"ship","id":"4","lot":"C","grams":20}]}}]}`,
  `4b24c4ff {"entries":[{"report":{"warehouse":["huila",{"type":"purchase","id":"5","lot":"S","grams":1000}]}}]}`,
  `dfa0006e {"entries":[{"report":{"warehouse":["cauca",{"type":"purchase","id":"1","lot":"S","grams":7}]}}]}`,
  `59842964 {"entries":[{"report":{"warehouse":["huila",{"type":"ship","id":"6","lot":"S","grams":300}]}}]}`,
  `749e735b {"entries":[{"report":{"warehouse":["huila",{"type":"purchase","id":"7","lot":"R","grams":10}]}}]}`,
  `2fe5b0f4 {"entries":[{"report":{"warehouse":["huila",{"type":"split","id":"8","from":{"lot":"R","grams":10},"into":[{"lot":"T","grams":10}],"loss":0}]}}]}`,
  `a5b3a081 {"entries":[{"report":{"warehouse":["cauca",{"type":"purchase","id":"2","lot":"R","grams":5}]}}]}`,
  `62cd265b {"entries":[{"report":{"lab":["cenicafe",{"type":"failed","id":"t9","lot":"R"}]}}]}`,
  `1a077ee0 {"entries":[{"report":{"warehouse":["huila",{"type":"ship","id":"9","lot":"S","grams":4}]}}]}`,
  `d6c062af {"entries":[{"tracing":"booked_and_refused"},"heed_refills"]}`,
  `51c9c7bf {"entries":[{"report":{"warehouse":["huila",{"type":"ship","id":"10","lot":"S","grams":50}]}}]}`,
  `d8190ceb {"entries":[{"tracing":"all_reports"},"heed_refills"]}`,
  `ecac06d2 {"entries":[{"report":{"warehouse":["huila",{"type":"ship","id":"11","lot":"S","grams":600}]}}]}`,
]

// Huila buys 1000 g of A and 200 g of B.
pub const two_purchases: List<Text> = [
  `d8190ceb {"entries":[{"tracing":"all_reports"},"heed_refills"]}`,
  `df9b742a {"entries":[{"report":{"warehouse":["huila",{"type":"purchase","id":"1","lot":"A","grams":1000}]}}]}`,
  `5aab5002 {"entries":[{"report":{"warehouse":["huila",{"type":"purchase","id":"2","lot":"B","grams":200}]}}]}`,
]
