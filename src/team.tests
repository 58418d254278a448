// The people and the steps that scenes share. Every scene starts on Monday, March 1, 2027.
import calls
import time
import server/scenarios { TestClient }
import ./chain { Plan }
import ./delegating { Request }
import ./people { invited }
import ./roles { Role }

pub data Teammate { client: TestClient, id: Text }

pub fn hire(name: Str, role: Role = :member) -> Teammate {
  (client, id) = invited(name, role)
  Teammate { client, id }
}

pub fn march(day: Int) -> time.Date { time.Date.of(2027, 3, day) else panic("not in March") }

pub fn by_march(day: Int, review_days: Int) -> Plan { Plan { needed_by: march(day), review_days } }

pub fn ask(holder: Teammate, title: Str) -> Request { Request { title, holder_id: holder.id } }

pub fn Teammate.send<T: Owned>(self, call: calls.ExportCall<T>) -> T { @client.send(call) }

// Sends a call that should be refused, and returns what the person is told.
pub fn Teammate.refusal<T: Owned>(self, call: calls.ExportCall<T>) -> Text {
  _ = @client.send(call) catch error { return error.message }
  "It wasn't refused."
}
