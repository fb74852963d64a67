// A tool hears every key first, so it can take a sequence at any of its steps.
import server/scenarios
import ./main { play }
import ./office { open_reading_room }

test "a sequence can't be approved if a screen reader takes its second step" with scenarios {
  play(() => {
    (at, _) = open_reading_room()
    id = at.propose("Ctrl+K then Insert+T", at.editor, "Retitle")
    expect at.standing(id) == :unreachable
    expect at.approve(id) fails e and e.message.contains("Reader takes Insert+T")
  })
}
