// The formats that have a sample. A string that has several prefers the earliest.

pub table Format | word: Str   | sample: Str {
  date_time      | "date-time" | "2000-01-01T00:00:00Z"
  date           | "date"      | "2000-01-01"
  time           | "time"      | "00:00:00Z"
  email          | "email"     | "a@example.com"
  hostname       | "hostname"  | "example.com"
  uri            | "uri"       | "https://example.com/"
  uuid           | "uuid"      | "00000000-0000-4000-8000-000000000000"
  ipv4           | "ipv4"      | "192.0.2.1"
}
