const flag = (language) => "img/flags/" + language + ".svg";
