fn endpoint(address: Str, port: u16) -> addr.Endpoint {
  addr.Endpoint { address: addr.parse(address) else panic("that's an address"), port }
}

test "a token depends on the secret, the address, the port and the hour" {
  secret: Secret = [1; 16]
  token = token_for(secret, endpoint("10.0.0.1", 5000), 0)
  expect token_for([2; 16], endpoint("10.0.0.1", 5000), 0) != token
  expect token_for(secret, endpoint("10.0.0.2", 5000), 0) != token
  expect token_for(secret, endpoint("10.0.0.1", 5001), 0) != token
  expect token_for(secret, endpoint("10.0.0.1", 5000), each(1, 2, 24)) != token
}
