import ./reader
import ./sketches { Sketch }

fn written(records: [Record]) -> Text {
  var bytes = List<u8>()
  write_all(records, piece => bytes.extend(piece))
  bytes.into_text() else panic("a log is text")
}

test "what's written reads back as the same records" (sketch: Sketch) {
  records = reader.read(sketch.text()).records
  expect reader.read(written(records)).records == records
}

test "a log in the writer's own layout is written back unchanged" {
  text = """
    dictionary v1
      channel a scale=0.010 offset=-1.5 unit=N·m
      channel b 1=on -1=fault 0=off
      channel c
    2027-01-07T10:00:00.000Z refresh v1 a=-9223372036854775808 b=? c=1@2027-01-07T09:00:00.000001Z
    2027-01-07T10:00:01.000Z change b=1 a=2
    2027-01-07T10:00:01.000Z change a=3
    2027-01-07T10:00:02.000Z change c=4
    dictionary v2
    2027-01-07T10:00:02.000Z switch v2
    2027-01-07T10:00:03.000Z loss
    2027-01-07T10:00:04.000Z refresh -
    2027-01-07T10:00:05.000Z end
    2027-01-07T10:00:06.000Z switch v1
    2027-01-07T10:00:06.000Z change a=1

    """
  expect written(reader.read(text).records) == text
}
