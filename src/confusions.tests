import ./asking { ask }
import ./stories { struggle }

test "phrases that were garbled or reversed are counted, with what he said next" {
  text = """
    {struggle} 100 garbled lamb on; 105 heard lamp on; 200 heard door open; 203 heard door shut;
    300 garbled hm
    """
  expect ask(:phrases, text) == [
    `"lamb on" wasn't understood, 2 times. You may have meant "lamp on".`,
    `"door open" was taken as door open and quickly changed, 1 time. You may have meant "door shut".`,
    `"hm" wasn't understood, 1 time.`,
  ]
}

test "a command that's taken back and given to another device is guessed to be a misheard name" {
  trouble = `"fan on" was taken as fan on and quickly changed, 1 time.`
  expect ask(:phrases, "0 heard fan on; 3 heard fan off; 6 heard lamp on")
    == [trouble + ` You may have meant "lamp on".`]
  expect ask(:phrases, "0 heard fan on; 3 heard fan off; 34 heard lamp on")
    == [trouble + ` You may have meant "fan off".`]
}

test "a misheard name isn't guessed if the command for another device asks for another state" {
  expect ask(:phrases, "0 heard fan on; 3 heard fan off; 6 heard lamp {each("off", "dim")}")
    == [`"fan on" was taken as fan on and quickly changed, 1 time. You may have meant "fan off".`]
}

test "a misheard name isn't guessed if he went back to the first command" {
  expect ask(:phrases, "0 heard fan on; 3 heard fan off; 5 heard fan on; 6 heard lamp on") == [
    `"fan off" was taken as fan off and quickly changed, 1 time. You may have meant "fan on".`,
    `"fan on" was taken as fan on and quickly changed, 1 time. You may have meant "fan off".`,
  ]
}

test "the gap for guessing a misheard name runs from taking it back to the next thing he says" {
  text = "0 heard fan on; 3 heard fan off; 33 garbled lamb; 40 heard lamp on"
  expect ask(:phrases, text) == [
    `"fan on" was taken as fan on and quickly changed, 1 time. You may have meant "lamp on".`,
    `"lamb" wasn't understood, 1 time. You may have meant "lamp on".`,
  ]
}

test "a misheard name may be guessed from a command after midnight" {
  expect ask(:phrases, "86395 heard fan on; 86398 heard fan off; 86403 heard lamp on")
    == [`"fan on" was taken as fan on and quickly changed, 1 time. You may have meant "lamp on".`]
}

test "a plain repetition isn't a confusion" {
  expect ask(:phrases, "0 heard fan on; 3 heard fan on") == ["Nothing to report."]
}
