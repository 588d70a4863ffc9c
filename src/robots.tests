const chrome =
  "Mozilla/5.0 (Windows NT 10.0; Win64; x64) AppleWebKit/537.36 Chrome/131.0 Safari/537.36"

test "crawlers, previewers and scripts are robots" {
  agent = each(
    "Mozilla/5.0 (compatible; Googlebot/2.1; +http://www.google.com/bot.html)",
    "Mozilla/5.0 (Linux; Android 5.0) Mobile Safari/537.36 (compatible; Bytespider)",
    "facebookexternalhit/1.1;line-poker/1.0",
    "curl/8.5.0",
    "Python-urllib/3.11",
    "-",
    "",
  )

  expect is_robot("GET", "/a", agent)
}

test "so are those that don't call themselves one" {
  agent = each(
    "Mozilla/5.0 (compatible; GoogleOther)",
    "Mozilla/5.0 (compatible; Google-InspectionTool/1.0;)",
    "Mediapartners-Google",
    "Mozilla/5.0 (Windows NT 6.1; WOW64) SkypeUriPreview Preview/0.5",
    "WhatsApp/2.23.20.0",
    "Xenu Link Sleuth/1.3.8",
    "Mozilla/5.0 zgrab/0.x",
    "axios/1.6.0",
    "node-fetch/1.0",
    "GuzzleHttp/7",
  )

  expect is_robot("GET", "/a", agent)
}

test "whatever says that it's only compatible with a browser is a robot" (number: u32) {
  browser = each("Mozilla/5.0", chrome)
  expect is_robot("GET", "/a", "{browser} (compatible; {number.to_radix(36, 1)}/1.0)")
}

test "browsers are people, even inside LINE or Facebook" {
  agent = each(
    chrome,
    "Mozilla/5.0 (iPhone; CPU iPhone OS 17_5 like Mac OS X) Mobile/15E148 Safari Line/14.9.0",
    "Mozilla/5.0 (Linux; Android 14; SM-A546E) Mobile Safari/537.36 [FB_IAB/FB4A;FBAV/470.0;]",
    "Mozilla/5.0 (Linux; Android 10; CUBOT X30) Chrome/120.0 Mobile Safari/537.36",
    "Mozilla/5.0 (Linux; Android 14; Pixel 8) Mobile Safari/537.36 Instagram 320.0 (Google/google)",
    "Mozilla/4.0 (compatible; MSIE 8.0; Windows NT 6.1; Trident/4.0)",
    "Mozilla/5.0 (compatible; Konqueror/4.5; Linux) KHTML/4.5.4 (like Gecko)",
  )

  expect not is_robot("GET", "/a", agent)
}

test "a log without agents is taken for people" { expect not is_robot("GET", "/a", none) }

test "a probe or a HEAD is a robot's, whatever it calls itself" {
  expect is_robot("GET", "/blog/wp-login.php", chrome) and is_robot("HEAD", "/a", chrome)
}
