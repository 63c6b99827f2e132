// Matches requests by their URLs.

import cassette { Field, IdSwap, url_fields }
import ./helpers { differences, matches, panic_of, replay_of_fields }

fn url(text: Str) -> List<Field> {
  url_fields(
    "url",
    text,
    routes: ["/users/me", `/users/{user}`, `/users/{user}/orders/{order}`, `/caf%C3%A9/%7B/{}`],
    ids: [("ref", "order"), ("ref", "user"), ("ts", "order")],
    leave_out: ["ts"],
  )
}

fn swap_user(edit reply: Text, edit ids: IdSwap) { reply = ids.fresh(reply, "user") }

const recorded_url = "/users/a%2Fb?ref=k1&tag=x&tag=y+z&ts=1"

test "a URL's identifiers are decoded, and carried into the reply" {
  var replay = replay_of_fields([(url(recorded_url), "a/b")], swap_user)
  expect replay.answer(url("/users/c%20d?tag=x&tag=y%20z&ref=z9")) == "c d"
}

test "a URL with another route, or with other parameters, is refused" {
  actual = each(
    "/users/me?tag=x&tag=y%20z&ref=z9",
    "/users/c/d?tag=x&tag=y%20z&ref=z9",
    "/users/c%20d/?tag=x&tag=y%20z&ref=z9",
    "/users/c%20d?tag=y%20z&tag=x&ref=z9",
    "/users/c%20d?tag=x&tag=y%2Bz&ref=z9",
  )

  expect not matches(url(recorded_url), url(actual))
}

test "each segment and parameter is one field" {
  expect url("/users/u1/orders/k1?ref=k2&ts=1&a+b=c#top").map(each => "{each.name} {each.value}")
    == [
      `url/1 "users"`,
      `url/2 user id "u1"`,
      `url/3 "orders"`,
      `url/4 order id "k1"`,
      `url?ref order id "k2"`,
      `url?"a b" "c"`,
      `url# "top"`,
    ]
}

test "a miss says which segment or parameter differs" {
  expect differences(url("/a/b?tag=x&tag=y"), url("/a/c?tag=x&tag=z"))
    == [`url/2: recorded "b", got "c"`, `url?tag[1]: recorded "y", got "z"`]
}

test "other spellings of a URL match" {
  (recorded, actual) = each(
    ("/a", "/%61?"),
    ("/a%2fb", "/a%2Fb"),
    ("/a+b", "/a%2Bb"),
    ("?a&b=c=d", "?&b=c%3Dd&&a="),
    ("?ref=k1", "?r%65f=z9&t%73=1&ts"),
    ("/café/\{/1", "/caf%c3%a9/%7b/2"),
    ("/users//orders/k1", "/users//orders/z9"),
  )

  expect matches(url(recorded), url(actual))
}

test "no two of these URLs match" {
  texts = [
    "", "/", "//", "a", "/a", "a/", "/a/", "//a", "/A", "/a/b", "/a%2Fb", "/a+b", "/a%20b", "/a?b",
    "/a%3Fb", "/a#", "/a#b", "/a%23b", "/a?b&b", "/a?b&c", "/a?b%26c", "/a?=b", "/a?ref",
    "/a?ref=1", "/users/", "/users/me", "/users/u1", "http://x.io/users/u1", "http://x.io/users/u2",
  ]

  for one in texts {
    for other in texts { expect matches(url(one), url(other)) == (one == other) }
  }
}

test "a URL that doesn't decode only matches itself" {
  (bad, other) = each(
    ("/users/%zz", "/users/%25zz"),
    ("/users/%zz", "/users/%zy"),
    ("/users/%FF", "/users/%ff"),
    ("/users/u1?a=%", "/users/u2?a=%"),
    ("/a?ts=%zz", "/a"),
    ("/a#%zz", "/%61#%zz"),
  )

  expect matches(url(bad), url(bad))
  expect not matches(url(bad), url(other)) and not matches(url(other), url(bad))
}

test "a malformed route panics, and says what's wrong" {
  (route, reason) = each(
    (`/orders/{order`, "brace"),
    (`/orders/order}`, "brace"),
    (`/orders/{order}.pdf`, "brace"),
    (`/orders/{user}{order}`, "brace"),
    (`/orders/{a/b}`, "brace"),
    (`/orders?ref={order}`, "before the query"),
    ("/orders#top", "before the query"),
    ("/100%", "doesn't decode"),
  )

  text = each("/orders", "/%zz")
  expect panic_of(() => url_fields("url", text, routes: ["/orders", route])).contains(reason)
}
