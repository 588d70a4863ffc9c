// Tells a robot's request from a person's.

const agent_words: List<Str> = [
  "bot", "crawl", "spider", "slurp", "scan", "archiver", "monitor", "checker", "headless",
  "externalhit", "curl/", "wget/", "python", "java/", "libwww", "http-client", "httpclient",
  "axios/", "node-fetch", "guzzlehttp", "zgrab", "sleuth", "preview", "whatsapp/", "-google",
  "http://", "https://",  // No browser puts a web address in its name.
]

// Scanners ask every site for these, usually under a browser's name.
const probes: List<Str> = ["/robots.txt", "/.env", "/.git/", "/wp-login.php", "/xmlrpc.php"]

fn is_robot_agent(agent: Str) -> Bool {
  name = agent.trim().lower_ascii().replace("cubot", "phone")  // Cubot makes phones.
  is_old_browser = name.contains("msie ") or name.contains("konqueror/")
  name is "" | "-"
    or agent_words.any(word => name.contains(word))
    or (name.contains("compatible;") and not is_old_browser)
}

// The agent is none if the log doesn't record one, which says nothing about who asked. Browsers
// don't follow links with HEAD, and link checkers do.
pub fn is_robot(method: Str, path: Str, agent: Str?) -> Bool {
  method == "HEAD"
    or probes.any(probe => path.contains(probe))
    or (agent is some(name) and is_robot_agent(name))
}
