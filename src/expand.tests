fn expanded(times: [Time]) -> List<Record> {
  var log = Log.new(), refreshes = List<Record>()
  for time in times { expect log.add(Record { time, event: :loss }) }

  var expansion = Expansion.new(log)
  while expansion.next() is some(record) { refreshes.push(record) }
  expect expansion.next() is none
  refreshes
}

test "records that share a time have one refresh, even at the earliest time" {
  first = Time.earliest()
  expect expanded([first, first, 1, 2, 2]).map(record => record.time) == [first, 1, 2]
  expect expanded([]).is_empty()
}
