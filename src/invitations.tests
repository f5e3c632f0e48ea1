// Who may still accept an invitation, compared with a plain model that's written from NOTES.md.
import tasks
import server/scenarios { TestClient, kill, start }
import ./helpers/users { can_accept, invited, send_invitation, signed_in }
import ./main { play }
import ./people
import ./roles { Role }

with scenarios

type Sender = first_admin | bea | vi
type Guest = cy | di | ed

type Act =
  | invite(Sender, Guest, Role)
  | set_role(Sender, Guest, Role)
  | delete(Sender, Guest)
  | accept(Guest)

// What the first admin does to Bea or Vi. One who is disabled is then enabled again.
type Verdict = disable | make(Role)

data Link { code: Text, sender: Sender, role: Role }
data Colleague { client: TestClient, id: Text, role: Role }

data Society {
  staff: Map<Sender, Colleague>,
  pending: Map<Guest, Link> = Map(),
  accepted: Map<Guest, Role> = Map(),
  dead_codes: List<Text> = [],
}

fn Society.admin(self) -> TestClient { @staff[:first_admin].client }

fn Society.listed(self, name: Str) -> people.Person? {
  copy @admin().send(Server.people.list()).first_where(it => it.email == "{name}@example.com")
}

fn Society.end_link(edit self, guest: Guest) {
  if @pending.swap_remove(guest) is some(link) { @dead_codes.push(link.code) }
}

// Whether they may act on this guest's invitation, and leave it with this role.
fn Society.may(self, sender: Sender, guest: Guest, role: Role) -> Bool {
  is_for_asker = role is :asker and (@pending.get(guest)?.role else :asker) is :asker
  not @accepted.has(guest)
    and (@staff[sender].role is :admin or (@staff[sender].role is :volunteer and is_for_asker))
}

fn Society.act(edit self, act: Act) {
  match act {
    :invite(sender, guest, role) if @may(sender, guest, role) => {
      @end_link(guest)
      code = send_invitation(@staff[sender].client, guest.name, role)
      @pending[guest] = Link { code, sender, role }
    }
    :set_role(sender, guest, role) if @staff[sender].role is :admin => {
      person = @listed(guest.name) else return
      @staff[sender].client.send(Server.people.set_role(person.id, role))
      if edit @pending.get(guest) is some(link) {
        link.sender = sender
        link.role = role
      } else {
        @accepted[guest] = role
      }
    }
    :delete(sender, guest) if @may(sender, guest, :asker) => {
      person = @listed(guest.name) else return
      @staff[sender].client.send(Server.people.withdraw(person.id))
      @end_link(guest)
    }
    :accept(guest) => {
      link = @pending.swap_remove(guest) else return
      expect can_accept(link.code)
      @accepted[guest] = link.role
    }
    else => {}
  }
}

fn Society.judge(edit self, sender: Sender, verdict: Verdict) {
  was = copy @staff[sender]
  match verdict {
    :disable => {
      for is_disabled in [true, false] {
        @admin().send(Server.people.set_disabled(was.id, is_disabled))
      }

      @staff[sender].client = signed_in(sender.name)
    }
    :make(role) => {
      @admin().send(Server.people.set_role(was.id, role))
      @staff[sender].role = role
      if Int(role) >= Int(was.role) { return }
    }
  }

  for guest in Guest.all {
    if @pending.get(guest)?.sender == sender { @end_link(guest) }
  }
}

type Acts = List<Act> where 2 <= it.size <= 5

// Each ends with a verdict, which is on Bea if the Bool is true.
type Rounds = List<(Acts, Bool, Verdict)> where 2 <= it.size <= 3

test "an invitation works just until its sender is disabled or demoted" (rounds: Rounds) {
  set_time_limit(5m)
  play(() => {
    var society = Society { staff: Map() }
    society.staff[:first_admin] = Colleague { client: signed_in("admin"), id: "", role: :admin }
    for (sender, role, guest) in [(Sender.bea, Role.admin, Guest.cy), (:vi, :volunteer, :di)] {
      (client, id) = invited(sender.name, role)
      society.staff[sender] = Colleague { client, id, role }
      society.act(:invite(sender, guest, if role is :admin { :admin } else { :asker }))
    }

    for (acts, is_on_bea, verdict) in rounds {
      for act in acts { society.act(act) }
      society.judge(if is_on_bea { :bea } else { :vi }, verdict)
      for guest in Guest.all {
        expect society.listed(guest.name)?.role
          == (society.pending.get(guest)?.role else society.accepted.get(guest))
      }
    }

    kill()
    start([])
    expect not society.dead_codes.any(code => can_accept(code))
    expect society.pending.values().all(link => can_accept(link.code))
  })
}

test "no invitation gets past a disabling or a demotion that comes at the same time" {
  play(() => {
    ((bea, bea_id), admin) = (invited("bea", :admin), signed_in("admin"))
    removing =
      each(Server.people.set_disabled(bea_id, true), Server.people.set_role(bea_id, :asker))
    turn = each(0..4)
    _ = tasks.map_index(4, i => {
      if i == turn { return admin.post_call(removing) }
      bea.post_call(Server.people.invite("Bea", "bea{i}@example.com", :admin))
    })

    expect admin.send(Server.people.list()).map(it => it.name) == ["Admin", "bea"]
  })
}
