// Reads the server's answers into forms that are short enough to compare with.
import json
import server/scenarios { Reply, TestClient }
import ../jobs { Job }

// Reads a list one item at a time, and returns what `show` makes of each page that has one.
pub fn read_pages(client: TestClient, path: Str, show: fn(Reply) -> Text) -> List<Text> {
  var shown = List<Text>(), page = client.get("{path}?limit=1")
  loop {
    if page.int_at("items.size") > 0 { shown.push(show(page)) }
    if page.json_at("next") == "null" { return shown }
    page = client.get("{path}?limit=1&from={page.text_at("next")}")
  }
}

pub fn deadlines_in(shown: Reply) -> Text {
  "inspect {shown.text_at("inspect_by")}, replace {shown.text_at("replace_by")}"
}

// Returns a shutdown's work list, as in "E-1 inspect on_time, E-2 replace late".
pub fn work_in(client: TestClient, shutdown: Str) -> Text {
  list = client.get("/shutdowns/{shutdown}/work")
  var lines = List<Text>()
  for i in 0..list.int_at("items.size") {
    tag = list.text_at("items.{i}.exchanger")
    for j in 0..list.int_at("items.{i}.jobs.size") {
      job = "items.{i}.jobs.{j}"
      lines.push("{tag} {list.text_at("{job}.work")} {list.text_at("{job}.timing")}")
    }
  }

  lines.join(", ")
}

// Returns E's plugging and replacement, once it has checked that the work lists have them.
pub fn plan_for_e(client: TestClient) -> Text {
  jobs = json.decode<List<Job>>(client.get("/exchangers/E").json_at("jobs"))
  var parts = List<Text>()
  for job in jobs.filter(job => job.work != :inspect) {
    if job.shutdown is some(name) {
      expect client.get("/shutdowns/{name}/work").contains(json.encode(job))
    }

    columns = job.tubes.map(tubes => " {tubes.map(wear => wear.tube.column)}") else ""
    parts.push("{job.work}{columns} {job.timing} {job.shutdown else "-"}")
    if job.missed_shutdown is some(name) { parts.push("missed {name}") }
    if job.order_by is some(date) { parts.push("order by {date}") }
  }

  parts.join(", ")
}

pub fn run_e_to(client: TestClient, shutdown: Str) -> Text {
  reply = client.get("/exchangers/E/run-to/{shutdown}")
  "{columns_in(reply, "tubes")}, {reply.int_at("plugs_needed")} needed, {reply.int_at("over_limit_by")} over"
}

fn columns_in(reply: Reply, path: Str) -> List<Int> {
  List.filled_by(reply.int_at("{path}.size"), i => reply.int_at("{path}.{i}.tube.column"))
}

// Each is as in "order y2027 2027-03-01 null".
pub fn flags_raised(client: TestClient) -> List<Text> {
  read_pages(client, "/flags", page => {
    ["cause", "shutdown", "postponed_from", "postponed_to"]
      .map(field => page.json_at("items.0.{field}").replace("\"", ""))
      .join(" ")
  })
}
