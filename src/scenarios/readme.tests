// Plays README.md's example, so that it goes on running as shown.
import server/scenarios
import ./steps { nine, send, with_server }

with scenarios

const readme: Str = embed "../../README.md"

test "README.md's example gets the replies that it shows" {
  example = readme.split_text("\n\n").first_where(block => block.starts_with("    > "))
    else panic("there's an example")
  shown = example.lines().map(line => line.trim_start())
  with_server(at: nine, () => {
    requests = shown.filter_map(line => line.strip_prefix("> "))
    played = requests.map(request => "> {request}\n{send("chemist", request)}")
    expect played.join("\n") == shown.join("\n")
  })
}
