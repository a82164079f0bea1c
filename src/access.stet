// Who is calling. Only this module can make a Team or an Admin, and only from a valid token, so a
// function that takes one can't be reached without logging in.
import net
import server/auth_throttle
import server/config
import ./histogram { Name }
import ./refusal { Refusal }

pub type Role = team | admin

pub type Team { pub readonly name: Name }
pub type Admin { pub readonly name: Name }
pub type Caller = team(Team) | admin(Admin)

pub type Accounts { teams: config.Tokens, admins: config.Tokens }

pub fn Accounts.from_env() -> Accounts {
  teams = config.tokens_from_env("TEAM_TOKENS")
  admins = config.tokens_from_env("ADMIN_TOKENS")
  if teams.overlaps(admins) {
    fail config.invalid("ADMIN_TOKENS", "a team has one of these tokens too")
  }

  if not has_valid_names(teams) {
    fail config.invalid("TEAM_TOKENS", "a name isn't a short word")
  }

  if not has_valid_names(admins) {
    fail config.invalid("ADMIN_TOKENS", "a name isn't a short word")
  }

  Accounts { teams, admins }
}

fn has_valid_names(tokens: config.Tokens) -> Bool {
  tokens.names().all(name => Name.of(name) is not none)
}

pub fn Accounts.has_team(self, name: Name) -> Bool { @teams.has(name) }

// A team or an administrator is one account, however many tokens it has.
pub fn Accounts.count(self) -> Size { Set.of(@teams.names()).size + Set.of(@admins.names()).size }

pub fn Accounts.log_in(self, socket: net.Conn, role: Role, token: Str) -> Caller {
  // A caller has the role that was asked for, and the name that this token has among that role's.
  claim if succeeds { (result is :admin(_)) == (role is :admin) }
  claim before auth_throttle.verify_token_text(_, given, tokens) {
    given == token and identical(tokens, if role is :admin { @admins } else { @teams })
  }

  claim if succeeds {
    last auth_throttle.verify_token_text returned :valid(owner) and result.name() == owner
  }

  match role {
    :team => :team(Team { name: owner_of(socket, token, @teams) })
    :admin => :admin(Admin { name: owner_of(socket, token, @admins) })
  }
}

fn owner_of(socket: net.Conn, token: Str, tokens: config.Tokens) -> Name {
  match auth_throttle.verify_token_text(socket, token, tokens) {
    :valid(name) => Name.of(name) else panic("the names were checked at startup")
    :invalid => fail Refusal.bad_token
    :try_later => fail Refusal.try_later
  }
}

pub fn Caller.name(self) -> Name {
  match self {
    :team(team) => team.name
    :admin(admin) => admin.name
  }
}

// The role is part of this, since a team and an administrator may have the same name.
pub fn Caller.account(self) -> Text {
  match self {
    :team(team) => "team {team.name}"
    :admin(admin) => "admin {admin.name}"
  }
}

pub fn Caller.as_admin(self) -> Admin {
  :admin(admin) = self else fail Refusal.admins_only
  admin
}

pub fn Caller.as_team(self) -> Team {
  :team(team) = self else fail Refusal.teams_only
  team
}
