// Logging in, and what becomes of a manager's lines.
import server/scenarios { write_bytes }
import /src/main { with_server }
import ./helpers/clients { ask, token }
import ./helpers/configs { noon_and_night }

with scenarios

test "nothing is shown without the right token" {
  with_server(noon_and_night, () => {
    (opening, refusal) = each(
      ("FLEET", "ERR log in first\n"),
      ("LOGIN", "ERR log in first\n"),
      ("LOGIN {token}0", "ERR wrong token\n"),
    )
    reply = write_bytes("stranger", "{opening}\nFLEET\n", 1s)
    expect reply.bytes() == refusal and reply.is_closed()
  })
}

test "a mistake in a command leaves the connection open" {
  with_server(noon_and_night, () => {
    expect ask("CALLS\r\nCALLS 2027-02-30")
      == ["ERR wrong arguments", "ERR a date is written as 2027-03-01"]
  })
}

test "a line that isn't a command closes the connection" {
  with_server(noon_and_night, () => {
    reply = write_bytes("manager", "LOGIN {token}\nHELLO\nFLEET\n", 1s)
    expect reply.bytes() == "OK 0\nERR unknown command\n"
    expect reply.is_closed()
  })
}

test "a line that's too long is refused, and closes the connection" {
  with_server(noon_and_night, () => {
    reply = write_bytes("manager", "LOGIN {token}\nFLEET{" ".repeat(1_024)}\nFLEET\n", 1s)
    expect reply.bytes() == "OK 0\nERR line too long\n"
    expect reply.is_closed()
  })
}

test "the first and last dates can be asked about" {
  with_server(noon_and_night, () => {
    expect ask("SAILINGS {each("0000-01-01", "9999-12-31")}")[0] == "OK 5"
  })
}
