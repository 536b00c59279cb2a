import ./samples { bundle, change_of }

test "a request has to ask for something, and name nothing twice" {
  expect change_of(each("", "+aa", "-aa", "+a -a", ">bo >bo", "<bo <bo", ">bo <bo"))
    .validate() fails error.Error { status: 400, .. }
  change_of(each("=Web", "+a", "-a", ">a", "<a", "+a -b >a <b =a")).validate()
}

test "a request names up to 500 rights and people, besides the role's name" {
  people = List.filled_by(497, at => ">p{at}").join(" ")
  change_of("{people} +a -b <c =Web").validate()
  expect change_of("{people} +a -b <c {each("+d", "-d", ">d", "<d")}")
    .validate() fails error.Error { status: 400, .. }
}

expect change_of("+ea -c").applied_to(bundle("bcd")) == bundle("abde")
expect change_of("+xy -abc").applied_to(bundle("abc")) == bundle("xy")
expect change_of("<ann").applied_to(bundle("abc")) == bundle("abc")

test "a role can't gain a right that it has, lose one that it hasn't, or be left with under two" {
  expect change_of(each("+xa", "-ax", "-ab", "-abc", "-abc +x"))
    .applied_to(bundle("abc")) fails error.Error { status: 409, .. }
}

expect json.encode(change_of(">ann =Web")) == `{"add_people":[{"person":"ann"}],"name":"Web"}`
