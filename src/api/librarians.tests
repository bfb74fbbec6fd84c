import server/scenarios { anonymous, kill, start }
import ./scenes { install, librarian, with_server }

with scenarios

test "a machine outlasts a crash, and its name can't be used twice" {
  with_server(() => {
    _ = install("pc-1", :ordinary)
    kill()
    start([])
    again = librarian().post("/machines", `{"name":"pc-1","kind":"scanner"}`)
    expect again.status() == 409 and again.text_at("error") == "name_taken"
  })
}

test "a machine needs a librarian, a plain name and a known kind" {
  with_server(() => {
    expect anonymous().post("/machines", `{"name":"pc-1","kind":"scanner"}`).status() == 401
    expect librarian().post("/machines", `{"name":"PC/1","kind":"scanner"}`).status() == 400
    expect librarian().post("/machines", `{"name":"","kind":"scanner"}`).status() == 400
    expect librarian().post("/machines", `{"name":"pc-1","kind":"fax"}`).status() == 400
  })
}
