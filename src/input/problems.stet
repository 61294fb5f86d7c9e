// Why a file is refused, other than for being invalid CSV.
pub table Problem        | advice: Str {
  utf16                  | "the file is in UTF-16, so save it as UTF-8"
  missing_column         | "the first line must name the columns name, id, frequency and max_probes"
  missing_traffic_column | "the first line must name the columns id and frequency"
  line_break             | "a cell has a line break between its quotes, which could hide a message"
  bad_name               | "name must consist of ASCII letters, digits and underscores"
  bad_id                 | "id must fit in 32 bits, and be hexadecimal with 0x or decimal with no leading zero"
  bad_frequency          | "frequency must be from 0 to 1000000000, with at most three decimal places"
  unclear_frequency      | "a frequency such as 1.000 is unclear between semicolons, so write 1000 for a thousand or 1.0000 for one"
  bad_max_probes         | "max_probes must be a whole number, and at least 1"
  repeated_name          | "an earlier message has the same name"
  repeated_id            | "an earlier message has the same id"
  too_frequent           | "the frequencies add up to more than 1000000000, so use a shorter unit of time"
  too_many               | "there are more messages than the largest table's 1048576 slots"
  too_many_frames        | "there are more than 1048576 rows"
  no_messages            | "there are no messages"
}

pub data BadLine { line: Int, problem: Problem }
